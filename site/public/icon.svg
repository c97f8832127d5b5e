<svg xmlns="http://www.w3.org/2000/svg" viewBox="0 0 16 16"><rect width="16" height="16" rx="3" fill="#111725"/><path d="M3 3h4v4H3zM9 3h4v4H9zM3 9h4v4H3z" fill="#ffc857"/><path d="M9 9h4v4H9z" fill="#8f7ff0"/></svg>
