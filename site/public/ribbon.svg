<svg xmlns="http://www.w3.org/2000/svg" viewBox="0 0 16 16"><rect width="16" height="16" rx="3" fill="#f8f1de"/><path d="M5 0h6v4H5zM5 6h6v9l-3-2.5L5 15z" fill="#9c2a32"/></svg>
