
478641963 19164 39 2 4360
