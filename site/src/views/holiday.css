.holiday { display: flex; flex-wrap: wrap; align-items: center; justify-content: center; gap: .5rem; font-size: .92rem; font-style: italic }
button { padding-inline: .9rem; font-style: normal }
