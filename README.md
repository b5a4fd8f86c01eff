# ribbon
A Stet package that fits a tall toolbar to its width. SPEC.md says what it's to do.
