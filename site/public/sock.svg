<svg xmlns="http://www.w3.org/2000/svg" viewBox="-22 -2 50 50"><path d="M-9 0H7V26l7 8q4 8-4 11q-5 1-10-4l-7-7q-3-3-2-8z" fill="#e8483f" stroke="#33293d" stroke-width="2"/><path d="M-8 7H6M-8 16H6" stroke="#fff" stroke-width="4"/></svg>
