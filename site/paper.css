/* The printed pages. They're black on white on the screen too, and need no printed backgrounds. */
@page {
  size: A4;
  margin: 12mm;
  @bottom-center { content: counter(page) " / " counter(pages); font: 8pt sans-serif }
}

.paper { color-scheme: light; background: #fff; color: #000; font-size: 11pt; line-height: 1.3 }
.paper + .paper { break-before: page }

@media screen {
  .paper { box-sizing: border-box; width: 210mm; min-height: 297mm; padding: 12mm; box-shadow: 0 1px 3px #0003, 0 8px 24px #0002 }
}

/* The other steps show details that have no consent, so they never reach paper. */
@media print {
  html, body { background: none }
  .app { max-width: none; padding: 0 0.5mm }
  .masthead, .steps, .private, .toasts { display: none !important }
}

@media screen {
  .only-on-paper { display: none }
}

.paper > header { display: flex; align-items: center; justify-content: space-between; gap: 6mm; margin: 0 }
.paper p, .paper h2 { margin: 0; color: inherit; font-size: inherit }
.paper h2 { font-size: 22pt; line-height: 1.2 }
.paper .title { display: flex; align-items: center; gap: 4mm; overflow-wrap: anywhere }
.paper .mark { display: grid; flex: none; place-items: center; min-width: 22mm; height: 22mm; border: 1mm solid; border-radius: 3mm; font-size: 40pt; font-weight: 800; line-height: 1 }
.paper .blanks { display: grid; flex: none; gap: 1mm; width: 55mm }
.paper .blank { height: 10mm; border-bottom: 0.3mm solid; font-size: 8.5pt }
.paper .advice { margin-block: 4mm 3mm; overflow-wrap: anywhere }

.paper table { display: table; width: 100%; margin: 0; border-collapse: collapse; table-layout: fixed; font-size: inherit }
.paper tr { break-inside: avoid; background: none }
.paper :is(th, td) { height: auto; padding: 1mm 2mm; border: 0.25mm solid #000; background: none; color: inherit; vertical-align: middle; white-space: normal; overflow-wrap: anywhere }
.paper thead th { font-size: 9pt; font-weight: 700; line-height: 1.15 }
.paper :is(.block-start, .group-start) { break-after: avoid }
.paper .block-start th { border-top-width: 0.7mm; background: #eee; font-size: 1.05em; font-weight: 700 }
.paper .group-start th { border-top-width: 1.2mm }
.paper .group-names { display: block; font-weight: 700 }
.paper h2 .group-names { font-size: 15pt }
.paper :is(.group-and-leader, .leader) { display: flex; flex-wrap: wrap; align-items: baseline; gap: 0 2.5mm }
.paper .group-and-leader { break-inside: avoid; font-weight: 400 }
.paper .group-name { margin-inline-end: 2mm; font-weight: 700 }
.paper .leader .blank { width: 50mm; height: 9mm }
.paper .stop { width: 12mm; padding-inline: 0; text-align: center }
.paper .outcome { width: 15mm; padding-inline: 0; text-align: center }
.paper .box { display: block; width: 4mm; height: 4mm; margin: auto; border: 0.4mm solid }
.paper .facts span { display: inline-block }
.paper .help { line-height: 1.55 }
.paper .help b { padding: 0 1.2mm; border: 0.45mm solid; border-radius: 1mm; white-space: nowrap }

/* A check sheet is read by flashlight, and marked in gloves. */
.sheet tbody td { height: 13mm }
.sheet th.where { width: 45mm }
.sheet th.notes { width: 20mm }
.sheet .where b { font-size: 17pt; line-height: 1.15; white-space: nowrap }
.sheet .room { padding-inline: 1mm; border-bottom: 0.5mm solid }
.sheet .name { font-size: 15pt; line-height: 1.2 }
.sheet :is(.building-name, .name, .facts, .help) { display: block }
.sheet .help { margin-block: 0.6mm; font-size: 12pt }
.sheet .group-and-leader { font-size: 13pt }
.sheet .group-name { font-size: 15pt; font-weight: 800 }
.sheet .ending { margin-top: 2mm; break-before: avoid; font-weight: 700; text-align: end }
.sheet .box { width: 7.5mm; height: 7.5mm }

.master table { margin-top: 5mm }
.master .dispatch td { height: 10mm }
.master .dispatch .outcome b { font-size: 15pt }
/* A round with many groups can be taller than a page. */
.master .dispatch tr:has(.group-and-leader:nth-child(4)) { break-inside: auto }
.master .group-and-leader { margin-bottom: 2mm }
.master .leader .blank { width: 34mm }
.master .count { width: 25mm; padding-inline: 0; text-align: center }
.master .volunteers { width: 40mm }
.master .address { width: 54mm }
.master .everyone { font-size: 9.5pt }
.master .everyone tbody { border-top: 0.7mm solid #000 }
.master .who > * { display: inline-block; margin-inline-end: 2mm }

.unclear tbody td { height: 16mm }
.unclear :is(.where, .who) > * { display: block }
.unclear :is(.where b, .name) { font-size: 14pt }
.unclear .where small { color: inherit; font-size: 8.5pt }
.unclear .box { width: 7.5mm; height: 7.5mm }
