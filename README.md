# Shared crease pattern session

A TCP server where origami designers edit one crease pattern together. SPEC.md describes it.
