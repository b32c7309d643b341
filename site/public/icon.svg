<svg xmlns="http://www.w3.org/2000/svg" viewBox="0 0 32 32"><circle cx="16" cy="16" r="16" fill="#f0c29e"/><g fill="none" stroke-linecap="round" stroke-width="2.2"><path d="M5 18q6-8 12 0" stroke="#33222a"/><path d="M21 14l5-4M22 17h6M21 20l5 4" stroke="#b0452f"/></g></svg>
