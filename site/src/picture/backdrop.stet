import ../rules/room { height, table_top, width }

// A tiled wall with the sun on it, and the table.
pub view Backdrop() {
  <defs>
    <pattern id="tiles" width="120" height="120" patternUnits="userSpaceOnUse">
      <path d="M0 1H120M0 61H120M1 0V60M61 60V120" stroke="#e3f5f0" stroke-width="2.5"/>
    </pattern>
  </defs>
  <rect width={width} height={height} fill="#cdeae4"/>
  <rect width={width} height={height} fill="url(#tiles)"/>
  <path d="M700 0H900L560 660H300ZM930 0H1040L760 660H600Z" fill="#fffbe0" opacity="0.35"/>
  <rect y={table_top - 16.0} width={width} height="46" fill="#f0d3a4"/>
  <rect y={table_top + 30.0} width={width} height="30" fill="#d6a86c"/>
  <path
    d="M0 652H1200M60 686h190m140 -8h120m160 12h210m110 -10h150"
    stroke="#dcb77f"
    stroke-width="2"
    stroke-linecap="round"
  />
}
