# Only the Blue One

A scrapyard crane game for the browser, written in Stet. SPEC.md has the brief.
