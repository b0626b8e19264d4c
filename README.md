# Hatching
A library for Rust programs that turns a color scan of a coat of arms into a black-and-white plate.
