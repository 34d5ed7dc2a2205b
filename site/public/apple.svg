<svg xmlns="http://www.w3.org/2000/svg" viewBox="-12 -14 24 26"><path fill="#e2434f" d="M0-6C5-10 11-6 10 1 9 8 4 11 0 9-4 11-9 8-10 1-11-6-5-10 0-6Z"/><path fill="#4a853c" d="M0-7q1-6 7-6-1 6-7 6Z"/></svg>
