# Hay to Last the Winter

An HTTP service on Postgres that tracks a farm's hay and plans how to feed it until the grass comes. SPEC.md describes it.
