.height { display: flex; align-items: center; gap: 0.3rem; font-size: 0.82rem }
.height label { margin: 0; font-size: inherit }
.height input { width: 3.4rem; height: 1.75rem; min-height: 0; padding: 0 0.4rem; font-size: inherit; text-align: right }
