.log { max-width: 44rem; margin: 0; padding: 0 0 0 .4rem; list-style: none }
.log > li { position: relative; display: grid; gap: .6rem; margin: 0; padding: 0 0 2rem 1.5rem; border-left: 2px solid var(--border) }
.log > li:last-child { border-color: transparent }
.log > li::before { content: ""; position: absolute; top: .25rem; left: calc(-.4rem - 1px); width: .8rem; height: .8rem; border-radius: 50%; background: var(--primary) }
hgroup { flex: 1 }
.work { margin: 0; padding: 0; list-style: none }
.work li { display: flex; align-items: center; gap: .5rem; overflow-wrap: anywhere }
.note { font-style: italic; overflow-wrap: anywhere }
