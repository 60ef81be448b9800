# Letters Before the Page

A TCP server that sends Arabic books page by page, with just the letter shapes that each page needs.
