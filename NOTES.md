# Notes

## Open questions
SPEC.md leaves these open. Where it was a choice between a gap and a guess, the program leaves the
gap, since a wrong count is harder to notice than a missing one.

- **Which work does an ibid. mean after a note that cites several?** All of them fit, so all are
  listed. Inside one note, it means the citation just before it.
- **Does an ibid. reach back over a note that's only commentary?** It does. It doesn't reach over
  something that looks like a reference and can't be read, such as an archive's shelf mark.
- **Whom does idem mean after a note that cites several authors?** The last one, as is the custom.
- **Where is it appropriate to inherit a page?** After ibid., loc. cit., an idem with no title and a
  bare "see note 3", which mean "the same place". Op. cit., a short title and "Smith, supra note 3"
  mean only the work.

## Rules that must always hold
1. A shorthand is only ever credited to a work that the book has already cited.
2. A page that the author wrote is never replaced by an inherited one.
3. If two works fit, I'm shown both, and neither is picked for me.
4. An ibid. that follows an unresolved citation stays unresolved.
5. Nothing that the author wrote is lost: commentary is untouched, and each expanded citation has
   its original wording beside it.
