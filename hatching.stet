// Turns a color scan of a coat of arms into a black-and-white plate, with a pattern for each color.
