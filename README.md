# splitter

Divides headset test recordings into tuning and evaluation folders, as SPEC.md describes.
