# Notes

## Open questions
- **What do the two servers look like?** SPEC.md gives no API, so README.md defines one.
- **May a workshop or a place appear twice?** SPEC.md only forbids that of a person or an object, so
  it may. If Ada overlapped with Bram at a workshop, and Bram later with Cleo, the chain can pass
  through Ada, Bram and Cleo. It never goes from Ada straight to Cleo.
- **Which of two records that disagree is right?** Neither is preferred. A step needs one record
  that states it, and names that record.

## Rules that must always hold
1. Every step comes from a record that was fetched, and names that record.
2. No person or object appears twice, even under two ids of which one redirects to the other.
3. Two people are never linked through a workshop that they belonged to at different times. The same
   goes for any two people or objects at a place.
4. Nobody makes, owns or joins anything in a year when one of the two didn't exist.
5. I'm never told that there's no connection because the requests ran out, or because a record
   couldn't be read.
6. The servers never get more requests than I allowed.
