# Notes

## Open questions
- **Which logger?** SPEC.md names no log format, so README.md defines one. A real logger's lines
  have to be converted to it, or src/records.stet changed to read them.
- **Are the thresholds right for real ice?** SPEC.md doesn't say what's "stuck" or "too uniform".
  The numbers were chosen from the physics, and no field data was at hand to try them on.

## Rules that must always hold
1. A missing or damaged line never shifts a reading to the wrong depth.
2. Parts from either side of a restart are never joined, and nor are parts of different readings.
3. No line that could be read is lost: it's in one profile, and each profile gets one row.
4. When temperatures are too uniform to show a boundary, the thickness is left unknown. It's never
   carried over from an earlier profile.
5. A failed sensor never places a boundary, and a sensor isn't called stuck just because the sea
   keeps it at one temperature.
6. The snow lies above the ice, and no thickness is negative.
