<svg xmlns="http://www.w3.org/2000/svg" viewBox="0 0 32 32"><rect width="32" height="32" rx="7" fill="#2f5f45"/><path d="M14.5 4h3v25h-3zM17 7h8l4 3.5-4 3.5h-8zM15 14H7l-4 3.5L7 21h8z" fill="#fdfaf0"/></svg>
