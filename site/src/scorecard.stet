// The list of tricks, which have been done in this browser, and her best day at the Stand.
import icons { Icon }
import json { Json }
import storage
import widgets/toasts
import ./rules/tricks { Trick }

data Saved { done: List<Text> = [], best_day: Int = 0 }
Saved is Json

live saved = storage.slot("tricks", Saved {})

// These count even if the browser won't save them.
var done_this_visit = Set<Trick>()
var best_this_visit = 0

pub live best_day = max(@best_this_visit, @saved.value.best_day)

fn is_done(trick: Trick) -> Bool {
  @done_this_visit.has(trick) or @saved.value.done.has(trick.name)
}

pub fn award(trick: Trick) {
  if is_done(trick) { return }
  @done_this_visit.add(trick)
  @saved.change(it => it.done.push(trick.name))
  toasts.show("Trick done: {trick.title}", kind: :success)
}

pub fn record_day(takings: Int) {
  if takings <= @best_day { return }
  @best_this_visit = takings
  @saved.change(it => it.best_day = max(it.best_day, takings))
}

pub view Scorecard() {
  <section class="panel" aria-labelledby="tricks-title">
    <h2 id="tricks-title">
      "Tricks to try " <small>"{Trick.all.count(it => is_done(it))} of {Trick.all.size}"</small>
    </h2>
    <div>
      for trick in Trick.all {
        <details name="tricks" class.done={is_done(trick)}>
          <summary>
            if is_done(trick) {
              <img src="/lemon.svg" alt="Done:"/>
            } else {
              <Icon name={icons.circle_dashed}/>
            }
            {trick.title}
          </summary>
          <p>{trick.how}</p>
        </details>
      }
    </div>
    <p class="tip">"Double-click the straw to tie a loop there, or to undo one."</p>
  </section>
}
