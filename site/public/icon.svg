<svg xmlns="http://www.w3.org/2000/svg" viewBox="0 0 32 32"><rect width="32" height="32" rx="7" fill="#faf3e3"/><path d="M11 4l7 13H4z" fill="#d9780f"/><circle cx="22" cy="22" r="6" fill="#1f5f6b"/></svg>
