[package]
name = "catalog"
version = "0.1.0"
edition = "2021"

[dependencies]
stet_hatching = { path = "../../dist/rust" }

# The tests paint whole scans, which is slow without this.
[profile.dev]
opt-level = 2
