# Notes

## Rules that must always hold
1. A file whose reference number differs from the list's is never shown as confirmed.
2. One file answers several items only when its name says so.
3. An empty file or a broken link never answers anything.
4. Every document that the list expects is in the report exactly once.
5. A sure match is never given up to make room for guesses.
6. No line of the list and no file in the folder is dropped without a word.
7. The check changes nothing on the disk.
