.height { display: flex; align-items: center; gap: 0.3rem; margin-right: auto; font-size: 0.82rem }
.height label { font-size: inherit }
.height input { width: 3.8rem; height: 1.75rem; min-height: 0; padding: 0 0.5rem; font-size: inherit; text-align: right }
