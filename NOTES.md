# Notes

## Open questions
- **Is serial 150 inside the range 000100 to 000199?** The spec says that ranges keep their leading zeros, so it isn't. A volunteer who drops the zeros, or misses that the start of a label has gone, can therefore get an item accepted. `*150` is held.
- **Should an item be held when its maker isn't in the book?** It is, even if no notice could match it. A misspelled maker would otherwise escape every recall.

## Rules that must always hold
1. An item is never accepted while its unreadable characters could put it inside an unresolved recall.
2. An item is never accepted while it could be older than the group's limit for its kind.
3. A serial range includes both of its ends, and keeps its leading zeros.
4. A repair kit clears only the notices that name it.
5. An item is refused only if it's recalled or too old however its labels are filled in.
6. A held item always comes with something to look for next, and nobody is sent to a character that was already read.
