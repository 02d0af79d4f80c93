# Reviews

## 2027-01-07, at 00d13db
I ran the built program on about 200 small books: leaves and shelf marks after each shorthand,
coauthors, volumes, headings, prose that looks like a citation, the same work twice and the
program's own output. I also tried cut-off input, a linked bibliography and a full disk. All 41 given
cases pass. Two million jumbled notes and a million jumbled bibliography lines gave no panic, but
found bug 3. A book of 20,000 notes and 10,000 works takes 1.5 s, and 100,000 leaves take 0.5 s.

### Bugs, worst first
Each is silent, with no mark and nothing on standard error, unless a mark is mentioned. TNA, BL, HO
and CJ are abbreviations in the bibliography.

**1. A joint work's citation is counted for one coauthor's own book.**

    1. Beatrice Webb, My Apprenticeship (London, 1926), 4.
    2. Sidney and Beatrice Webb, Industrial Democracy (London, 1897), 5.
    3. S. and B. Webb, op. cit., 9.

Note 3 names two authors, so it should be Industrial Democracy, or unresolved. It comes out as `S.
and Beatrice Webb, My Apprenticeship (London, 1926), 9`. Likewise, `Bloch et Febvre, op. cit., 7`
and `Bloch/Febvre, op. cit., 7` are counted for a book by Febvre alone, and "und" does the same.

**2. A second citation is swallowed as the first one's page, and isn't counted.**

    1. Marc Bloch, Feudal Society (London, 1961), 45.
    2. Georges Duby, The Three Orders (Chicago, 1980), 5.
    3. Ibid., following Bloch, Feudal Society, 9.
    4. Ibid., 10.

README.md says that a name and a title there that fit another earlier work are a second citation. So
note 3 should count Bloch too, and note 4 should list both. Instead, Duby gets the page "following
Bloch, Feudal Society, 9", and note 4 is resolved to Duby. The same happens in `Bloch, op. cit.,
disagrees with Duby, Three Orders, 9` and `TNA, HO 42/95, fol. 3, printed in Bloch, Feudal Society,
9`. Even a first, full citation is lost after that "printed in".

**3. A divider in the bibliography hangs the program.** Give it a file with the line `* * *`. That's
a bad line, so README.md promises a message and exit code 2, as `-----` gets. It printed nothing,
and used a whole core until I stopped it after 30 s. `*`, `***`, `________` and `CJ = ___` hang too.

**4. A chapter's title is rewritten and counted as a citation.**

    1. Georges Lefebvre, The Coming of the French Revolution (Princeton, 1947), 45.
    2. Ibid., 46.

    The French Revolution

    1. Lefebvre, Coming, 9.

The heading cites nothing, and should be copied. It becomes `Georges Lefebvre, The Coming of the
French Revolution (Princeton, 1947) [was: The French Revolution]`. As `2. The French Revolution`
it's counted too, and the second chapter is then numbered 3. README.md doesn't say that a heading
needs any special form.

**5. A letter is counted for a book whose author has its recipient's surname.**

    1. Christopher Hill, The World Turned Upside Down (London, 1972), 4.
    2. Smith to Hill, fol. 2.
    3. Ibid.

Notes 2 and 3 should be unresolved, as they are with `Smith to Hill, 3 May 1820`. Both are counted
for the book: `Smith to Christopher Hill, The World Turned Upside Down (London, 1972), fol. 2`.
`Letter to Hill, p. 2` is too, and `Diary, 3 May, p. 4` is counted for a book by Henry May.

**6. A volume written as "vol. xc" or higher doesn't replace the earlier one.**

    1. CJ, vol. lxxxix, 45.
    2. Ibid., vol. xc, 4.
    3. Ibid., 5.

Notes 2 and 3 are in volume xc, since what's written overrides what's inherited. They come out as
`vol. lxxxix, vol. xc, 4` and `vol. lxxxix, 5`, and both have `"volume":"lxxxix"` in the JSON.

**7. A book review becomes a work by the author who was reviewed.**

    1. Ann Bell, Rome (York, 1990), 4.
    2. Bo Cole, review of Rome, by Ann Bell, AHR 96 (1991): 5.
    3. Ibid., 6.

Notes 2 and 3 should be Cole's review, or unresolved. Both are counted for `Ann Bell, AHR 96
(1991)`, which doesn't exist. A later `Bell, op. cit.` lists it as a candidate.

**8. A plain title with a question mark before its subtitle loses its author.**

    1. Robert Dahl, Polyarchy (New Haven, 1971), 3.
    2. Robert Dahl, Who Governs? Democracy and Power in an American City (New Haven, 1961), 4.
    3. Dahl, op. cit., 7.

Note 2 is one full citation, as it is with italics, so note 3 should list both books. Instead, an
unresolved mark is put inside the title, the subtitle is counted as a work with no author, and note
3 is resolved to Polyarchy.

**9. A pointer's shelf mark is split in two.** After `1. HO 42/95, fol. 3.`, the note `See note 1
above, 42/96, fol. 1.` should keep its shelf mark whole, or be marked. It comes out as `See Home
Office Papers, 42 [was: note 1 above, 42]/96, fol. 1.`

### For the owner to decide
I saw each of these, and each can give a wrong count or place with no mark on it.

**Gaps that README.md or NOTES.md names**
- `Ibid., fol. 4` keeps the wrong shelf mark, or too little. It keeps "Add. MS 32" of `Add. MS
  32,712`, "box 3" of `box 3, folder 2`, "MS 12" of `MS 12, vol. 2, fol. 3`, and "PRO" of `TNA, PRO,
  KB 42/95, fol. 3`. After `TNA, HO 42/95, fol. 3, HO 42/96, fol. 1`, it keeps the first mark.
- It keeps too much of `HO 42/95 fol. 3`. And after one `Ibid., p. 4` or `Ibid. (fol. 5)`, the mark
  is gone for every later leaf.
- A period ends a shelf mark, so `BL, Royal MS 18.D.II.` and then `Ibid., fol. 2` give "Royal MS 18,
  fol. 2". `SP 16/4/57, item 3` loses its item.
- Different works are counted as one: John's and Jane Smith's after `J. Smith`, and `Letters to` and
  `Letters from`. So are Bell's `"Rome," AHR 91 (1986): 4` and `"Rome: A Reply," AHR 91 (1986):
  400`, even if the bibliography lists both.
- One work is counted as two: `Tribe, Constitutional Law 1200 (1988)` at another page, and the entry
  `Le Roy Ladurie, Emmanuel, Montaillou (London, 1978)` once a note cites it in full.
- `Heller, Catch 22 (1961)` is spelled out as "Catch", and the entry `Marx, Capital, Penguin Classics
  (London, 1976)` is by "Capital Marx". `Bloch, Feudal Society, 1989` is page 1989.
- An ibid. is resolved over a citation that was missed: `CJ, passim`, `Even Bloch, Feudal, agrees`,
  `Smith told me so`, or one between `‘vassals’ and` and a later apostrophe.
- `Bell, op. cit.` picks her first book if the second was listed after a semicolon or "and also".
- Prose is counted in `in eadem villa` and `The AHR, founded in 1895, agreed`. It becomes the page
  in `Ibid. 40 were killed` and `Bloch, op. cit., discusses the events of 1066 at length`.
- The earlier page is shown for `Ibid., my italics, appendix B` and `Ibid. (appendix)`.
- A second run over the program's own output counts each expansion twice.

**Others that may be meant**
- A work whose full citation can't be read is never a candidate. After `Ann Bell, Rome (York, 1990)`
  and `Ann Bell, Greece (York, in press)`, which is marked, `Bell, op. cit.` is resolved to Rome. So
  is `Bell, ed., op. cit.` after an essay `in Ann Bell, ed., Greece (York, 1992)`.
- Loc. cit. passes over an unresolved `Ibid., 90`, and inherits the page or shelf mark before that.
- `v. 2, p. 45` is read as volume five, which the next ibid. inherits. After `1:4, 2:9`, `Ibid., 10`
  is in volume 1.
