[package]
name = "gateway"
version = "0.1.0"
edition = "2021"

[dependencies]
stet_fieldbus = { path = "../../dist/fieldbus" }
stet_fieldbus_loop = { path = "../../dist/fieldbus_loop" }
