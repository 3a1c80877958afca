# pca

Principal component analysis for Stet programs. SPEC.md says what it's for.
