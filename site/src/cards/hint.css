/* Its height is fixed, so that no button moves when its words change. */
.hint { flex: none; display: flex; align-items: center; height: 5.2rem; margin: 0; background: var(--ink); color: var(--paper); line-height: 1.3; transition: background 0.3s; }
.urgent { background: #8f1420; }

@media (max-height: 520px) {
  .hint { height: 4.4rem; font-size: 0.78rem; line-height: 1.15; }
}

@media (height < 400px) and (min-width: 521px) {
  .hint { height: 4rem; }
}

@media (max-width: 520px), (max-width: 700px) and (min-height: 521px), (width < 804px) and (min-height: 640px), (max-width: 1000px) and (min-height: 900px) {
  .hint { order: 1; height: 2.6rem; font-size: 0.82rem; line-height: 1.2; }
  .familiar { display: none; }
}
