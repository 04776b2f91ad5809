// Shows where every drop is.
import icons { Icon }
import ./play

pub view Tally() {
  live counts = play.toy.lemonade.tally()

  // This is added up afresh, so that it's a real check on the figures above it.
  live total = @counts.glasses
    + @counts.straw
    + @counts.falling
    + @counts.puddles
    + @counts.served
    + @counts.bucket

  <section class="panel" aria-labelledby="tally-title">
    <h2 id="tally-title">"Every drop"</h2>
    <dl class="tally">
      <div><dt>"In glasses"</dt><dd>{@counts.glasses}</dd></div>
      <div><dt>"In the straw"</dt><dd>{@counts.straw}</dd></div>
      <div><dt>"Falling"</dt><dd>{@counts.falling}</dd></div>
      <div><dt>"In puddles"</dt><dd>{@counts.puddles}</dd></div>
      if play.toy.day is not none {
        <div><dt>"Served"</dt><dd>{@counts.served}</dd></div>
        <div><dt>"In the bucket"</dt><dd>{@counts.bucket}</dd></div>
      }
      <div class="total"><dt>"All together"</dt><dd>{@total}</dd></div>
    </dl>
    <button class="small" disabled={@counts.puddles == 0} on.click={play.mop_up()}>
      <Icon name={icons.sparkles}/>"Mop up"
    </button>
  </section>
}
