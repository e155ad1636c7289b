# Notes

## Open questions
- What is a word's "length" where characters differ in width? It's taken as columns on the screen, so that nothing on the page shifts. A Chinese character leaves two hole marks, and a combining accent leaves none.
- Should a worm outlast its sitting? SPEC.md doesn't speak of saving, so nothing is saved.

## Rules that must always hold
1. An eaten word leaves a hole of exactly the same length, and the rest of the page stays as it was.
2. An eaten word never returns, and is never eaten twice.
3. Every letter in my worm came from a word it ate, and no letter is used twice.
4. A new segment asks only for letters that are still in the text or the stomach, and my worm is never left waiting for a letter that's gone.
5. In a day, my worm tunnels only a short way and eats only a few words. An order that it refuses costs nothing.
6. Once a taste has formed, it lasts.
