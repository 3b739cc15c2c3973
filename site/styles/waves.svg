<svg xmlns="http://www.w3.org/2000/svg" viewBox="0 0 72 36" preserveAspectRatio="none"><path d="M0 5Q18 13 36 5T72 5V36H0Z"/></svg>
