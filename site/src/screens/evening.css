.dusk { flex: 1 0 auto; display: grid; align-content: space-between; background: linear-gradient(#2a2a63, #69488f 40%, #e5808a 74%, #ffc183); }
header { z-index: 1; padding: 22px 16px 0; text-align: center; color: #fff; outline: none; }
h1 { display: flex; flex-wrap: wrap; justify-content: center; gap: 0 0.4em; margin: 0; font-size: clamp(1.8rem, 4vw, 2.6rem); }
header p { margin: 4px 0 0; font-size: 1.05rem; }

.street { flex: 1 0 auto; display: grid; align-content: space-evenly; gap: 16px; margin-top: -1px; padding: 14px 12px 18px; background: var(--night); }
ul, nav { display: flex; flex-wrap: wrap; justify-content: center; gap: 10px; margin: 0; padding: 0; list-style: none; }
nav button:not(.primary) { background: var(--paper); }

li { flex: 1 1 150px; max-width: 200px; margin: 0; padding: 10px; border-radius: 60px 60px 10px 10px; background: #453c6b; color: #f1eafa; text-align: center; }
li.returned { background: #ffe9b8; color: var(--ink); box-shadow: 0 0 26px #ffd98a55; }
li svg { display: block; height: 72px; margin-inline: auto; }
h2 { margin: 4px 0 0; font-family: var(--font-heading); font-size: 1.15rem; }
li strong { font-size: 0.85rem; }
li p { margin: 3px 0 0; font-size: 0.82rem; line-height: 1.25; }
