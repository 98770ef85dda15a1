# Notes

## Open questions
The spec is a short brief. These are the choices that most affect a quote.

- **How many variants are too many?** More than 100 for one message, unless `--max-variants` says otherwise.
- **Are two variants identical if only their blanks' names differ?** No. `Hello {name}` and `Hello {user}` are both counted, since a translator gets both. Identical variants are counted once across all messages and files.
- **Is a condition that calls a function unchanged when it's tested again?** Only if the function plainly just asks, as `len`, `startswith` and `is_admin` do. Any other call, such as `confirm()`, may answer differently each time, so both answers are listed.

## Rules that must always hold
1. No variant needs one unchanged condition to be both true and false.
2. No sentence is left out because two conditions were wrongly thought to exclude each other.
3. Literal text keeps its exact order and spacing.
4. The client pays for identical variants once, and for every different one.
5. A message that has more variants than are listed is marked as incomplete, and a file that was skipped is named.
6. The client's code is only read, and never run or changed.
