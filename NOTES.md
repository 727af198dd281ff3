# Notes

## Open questions about the spec
- **What does a hare look like when neither of its versions masks the other?** The spec doesn't say.
  Here both show, as patches.
- **Does masking carry over?** Here it does: if black masks brown and brown masks cream, then black
  masks cream. So a circle, in which a version would mask itself, is refused.
- **May relatives breed with each other?** Here they don't. Every mate comes from outside the family.

## Rules that must always hold
1. Every young hare gets exactly one copy of the gene from each parent, and every coat on the chart
   is the one that the teacher's masking rules give it.
2. A question is asked only when every family history that fits the chart gives the same answer, and
   at least one history does fit.
3. The relatives that the key names for an answer are enough to settle it, and the sheet shows their
   coats.
4. The key never treats a likely ratio in a litter as proof. What's possible is never ruled out,
   however unlikely it is.
5. The key says all that the coats imply: a pair that it lists for a hare is one that the hare could
   really have.
6. The sheet gives away no hidden coat and no answer.
7. The same seed and options make the same sheet and key.
