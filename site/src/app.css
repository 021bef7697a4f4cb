.page { min-height: 100dvh; padding: 1rem 1.5rem 2rem; background: linear-gradient(#0a1720, #14332f 65%, #0b1c15) }
header, main { max-width: 80rem; margin-inline: auto }

header { display: flex; flex-wrap: wrap; gap: 0.5rem 1.5rem; align-items: center; justify-content: space-between }
h1 { margin: 0; color: var(--gold); font-size: 1.75rem; letter-spacing: 0 }
hgroup p { margin: 0; color: #b9cdc4 }

main { display: grid; grid-template-columns: 1fr minmax(26rem, 41rem); gap: 2.5rem; align-items: start; padding: 1.2rem 0 0 }
.site { display: grid; gap: 0.7rem }
.bench { position: sticky; top: 0.5rem; display: grid; gap: 0.7rem; min-width: 0 }

.toolbar { display: flex; gap: 0.2rem; align-items: center }
.count { margin: 0 auto 0 0; color: #b9cdc4 }
.invitation { background: var(--gold); color: #33281a; font-weight: 600 }
