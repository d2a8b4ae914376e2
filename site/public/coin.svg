<svg xmlns="http://www.w3.org/2000/svg" viewBox="0 0 24 24"><circle cx="12" cy="12" r="11" fill="#ffd257"/><path fill="#a12d28" d="M12 5h5v3h-3v7a3.2 3.2 0 1 1-2-3z"/></svg>
