# Reviews
Bugs 2, 3, 4, 10 and 14 have since been fixed, within the limits that README.md gives, and a kept
shelf mark no longer ends at its first comma. The other bugs are open.

## 2027-01-07, at 00d13db
I ran the built program on about 200 small books: leaves and shelf marks after each shorthand,
coauthors, volumes, headings, prose that looks like a citation, the same work twice and the
program's own output. I also tried cut-off input, a linked bibliography and a full disk. All 41 given
cases pass. Two million jumbled notes and a million jumbled bibliography lines gave no panic, but
found bug 3. A book of 20,000 notes and 10,000 works takes 1.5 s, and 100,000 leaves take 0.5 s.

### Bugs, worst first
Each is silent, with no mark and nothing on standard error, unless a mark is mentioned. TNA, BL, HO
and CJ are abbreviations in the bibliography.

**1. A joint work's citation is counted for one coauthor's own book.**

    1. Beatrice Webb, My Apprenticeship (London, 1926), 4.
    2. Sidney and Beatrice Webb, Industrial Democracy (London, 1897), 5.
    3. S. and B. Webb, op. cit., 9.

Note 3 names two authors, so it should be Industrial Democracy, or unresolved. It comes out as `S.
and Beatrice Webb, My Apprenticeship (London, 1926), 9`. Likewise, `Bloch et Febvre, op. cit., 7`
and `Bloch/Febvre, op. cit., 7` are counted for a book by Febvre alone, and "und" does the same.

**2. A second citation is swallowed as the first one's page, and isn't counted.**

    1. Marc Bloch, Feudal Society (London, 1961), 45.
    2. Georges Duby, The Three Orders (Chicago, 1980), 5.
    3. Ibid., following Bloch, Feudal Society, 9.
    4. Ibid., 10.

README.md says that a name and a title there that fit another earlier work are a second citation. So
note 3 should count Bloch too, and note 4 should list both. Instead, Duby gets the page "following
Bloch, Feudal Society, 9", and note 4 is resolved to Duby. The same happens in `Bloch, op. cit.,
disagrees with Duby, Three Orders, 9` and `TNA, HO 42/95, fol. 3, printed in Bloch, Feudal Society,
9`. Even a first, full citation is lost after that "printed in".

**3. A divider in the bibliography hangs the program.** Give it a file with the line `* * *`. That's
a bad line, so README.md promises a message and exit code 2, as `-----` gets. It printed nothing,
and used a whole core until I stopped it after 30 s. `*`, `***`, `________` and `CJ = ___` hang too.

**4. A chapter's title is rewritten and counted as a citation.**

    1. Georges Lefebvre, The Coming of the French Revolution (Princeton, 1947), 45.
    2. Ibid., 46.

    The French Revolution

    1. Lefebvre, Coming, 9.

The heading cites nothing, and should be copied. It becomes `Georges Lefebvre, The Coming of the
French Revolution (Princeton, 1947) [was: The French Revolution]`. As `2. The French Revolution`
it's counted too, and the second chapter is then numbered 3. README.md doesn't say that a heading
needs any special form.

**5. A letter is counted for a book whose author has its recipient's surname.**

    1. Christopher Hill, The World Turned Upside Down (London, 1972), 4.
    2. Smith to Hill, fol. 2.
    3. Ibid.

Notes 2 and 3 should be unresolved, as they are with `Smith to Hill, 3 May 1820`. Both are counted
for the book: `Smith to Christopher Hill, The World Turned Upside Down (London, 1972), fol. 2`.
`Letter to Hill, p. 2` is too, and `Diary, 3 May, p. 4` is counted for a book by Henry May.

**6. A volume written as "vol. xc" or higher doesn't replace the earlier one.**

    1. CJ, vol. lxxxix, 45.
    2. Ibid., vol. xc, 4.
    3. Ibid., 5.

Notes 2 and 3 are in volume xc, since what's written overrides what's inherited. They come out as
`vol. lxxxix, vol. xc, 4` and `vol. lxxxix, 5`, and both have `"volume":"lxxxix"` in the JSON.

**7. A book review becomes a work by the author who was reviewed.**

    1. Ann Bell, Rome (York, 1990), 4.
    2. Bo Cole, review of Rome, by Ann Bell, AHR 96 (1991): 5.
    3. Ibid., 6.

Notes 2 and 3 should be Cole's review, or unresolved. Both are counted for `Ann Bell, AHR 96
(1991)`, which doesn't exist. A later `Bell, op. cit.` lists it as a candidate.

**8. A plain title with a question mark before its subtitle loses its author.**

    1. Robert Dahl, Polyarchy (New Haven, 1971), 3.
    2. Robert Dahl, Who Governs? Democracy and Power in an American City (New Haven, 1961), 4.
    3. Dahl, op. cit., 7.

Note 2 is one full citation, as it is with italics, so note 3 should list both books. Instead, an
unresolved mark is put inside the title, the subtitle is counted as a work with no author, and note
3 is resolved to Polyarchy.

**9. A pointer's shelf mark is split in two.** After `1. HO 42/95, fol. 3.`, the note `See note 1
above, 42/96, fol. 1.` should keep its shelf mark whole, or be marked. It comes out as `See Home
Office Papers, 42 [was: note 1 above, 42]/96, fol. 1.`

### For the owner to decide
I saw each of these, and each can give a wrong count or place with no mark on it.

**Gaps that README.md or NOTES.md names**
- `Ibid., fol. 4` keeps the wrong shelf mark, or too little. It keeps "Add. MS 32" of `Add. MS
  32,712`, "box 3" of `box 3, folder 2`, "MS 12" of `MS 12, vol. 2, fol. 3`, and "PRO" of `TNA, PRO,
  KB 42/95, fol. 3`. After `TNA, HO 42/95, fol. 3, HO 42/96, fol. 1`, it keeps the first mark.
- It keeps too much of `HO 42/95 fol. 3`. And after one `Ibid., p. 4` or `Ibid. (fol. 5)`, the mark
  is gone for every later leaf.
- A period ends a shelf mark, so `BL, Royal MS 18.D.II.` and then `Ibid., fol. 2` give "Royal MS 18,
  fol. 2". `SP 16/4/57, item 3` loses its item.
- Different works are counted as one: John's and Jane Smith's after `J. Smith`, and `Letters to` and
  `Letters from`. So are Bell's `"Rome," AHR 91 (1986): 4` and `"Rome: A Reply," AHR 91 (1986):
  400`, even if the bibliography lists both.
- One work is counted as two: `Tribe, Constitutional Law 1200 (1988)` at another page, and the entry
  `Le Roy Ladurie, Emmanuel, Montaillou (London, 1978)` once a note cites it in full.
- `Heller, Catch 22 (1961)` is spelled out as "Catch", and the entry `Marx, Capital, Penguin Classics
  (London, 1976)` is by "Capital Marx". `Bloch, Feudal Society, 1989` is page 1989.
- An ibid. is resolved over a citation that was missed: `CJ, passim`, `Even Bloch, Feudal, agrees`,
  `Smith told me so`, or one between `‘vassals’ and` and a later apostrophe.
- `Bell, op. cit.` picks her first book if the second was listed after a semicolon or "and also".
- Prose is counted in `in eadem villa` and `The AHR, founded in 1895, agreed`. It becomes the page
  in `Ibid. 40 were killed` and `Bloch, op. cit., discusses the events of 1066 at length`.
- The earlier page is shown for `Ibid., my italics, appendix B` and `Ibid. (appendix)`.
- A second run over the program's own output counts each expansion twice.

**Others that may be meant**
- A work whose full citation can't be read is never a candidate. After `Ann Bell, Rome (York, 1990)`
  and `Ann Bell, Greece (York, in press)`, which is marked, `Bell, op. cit.` is resolved to Rome. So
  is `Bell, ed., op. cit.` after an essay `in Ann Bell, ed., Greece (York, 1992)`.
- Loc. cit. passes over an unresolved `Ibid., 90`, and inherits the page or shelf mark before that.
- `v. 2, p. 45` is read as volume five, which the next ibid. inherits. After `1:4, 2:9`, `Ibid., 10`
  is in volume 1.

## 2027-01-07, a second review, at 6c522c5
I ran the built program on about 200 more small books, looking where the first review didn't: labels,
paragraphs, Markdown, line endings and joined files, odd names and titles, editions, pieces in one
periodical, legal cases, pointers, "hereafter", quotations, and entries cited again in full. I also
timed single notes with up to 4,000 names, numbers or citations. Nothing panicked or hung. The code
hasn't changed since the first review, so its bugs are still open, and aren't repeated here.

### Bugs, worst first
Each is silent, unless a mark is mentioned. BLOCH stands for `Marc Bloch, Feudal Society (London,
1961), 45.` and DUBY for `Georges Duby, The Three Orders (Chicago, 1980), 5.`

**10. Another article or essay is counted for the one before it.**

    1. "Riot at Leeds," The Times, 3 May 1820, 4.
    2. "Fire at York," ibid., 7.

Note 2 names another article, so it should be unresolved, as `Bo Cole, "Reply," ibid.` is after an
article. It's counted for the first: `"Fire at York," "Riot at Leeds," The Times, 3 May 1820, 7`.
After `Joan Scott, "Gender," AHR 91 (1986): 1053`, both `"Editorial," in ibid., 1080` and `Bo Cole,
A Reply, in ibid., 1080` are counted for Scott. After `Douglas Hay, "Property," in Albion's Fatal
Tree (London, 1975), 17`, both `"Poaching," ibid., 80` and `Linebaugh, in ibid., 80` are counted for
"Property", against rule 8 in NOTES.md.

**11. A person in the commentary becomes a work, and takes the next ibid.**

    1. BLOCH
    2. Ibid., 4. Thomas Cromwell, Earl of Essex (1485–1540), agreed. Ibid., 5.

The last ibid. should be Bloch's page 5, since an ibid. reaches over commentary in its own note. It's
`Thomas Cromwell, Earl of Essex (1485–1540), 5`, a new work that's counted twice. `William Laud,
Archbishop of Canterbury (d. 1645), agreed` and `Robert Peel, Home Secretary (1822–27), agreed` make
works too.

**12. A note's later paragraph is taken for a heading, and its citations are lost.**

    1. BLOCH
    2. Ibid., 4.

    Part of the story is told in
    DUBY
    3. Ibid., 6.

Duby should be counted, and note 3 should list both books, as happens with "Some" for "Part". Duby
isn't in the JSON at all, and note 3 is resolved to Bloch. It's the same for an indented paragraph of
a Markdown footnote, and for one whose first line is `Chapter 3 returns to this question, which`.

**13. An author with "III" doesn't fit his own surname, so another's book is picked.**

    1. John Smith III, Rome (York, 1990), 4.
    2. Ann Smith, Rome and Greece (York, 1991), 5.
    3. Smith, Rome, 6.
    4. John Smith, op. cit., 7.

Note 3 should list both books, as it does with "Jr.", and note 4 should be John's. Note 3 is resolved
to Ann's, and note 4 is marked "no earlier work fits". The entry `Smith, John, III. Rome. York,
1990.` is passed over in the same way.

**14. A full citation is cut off at an earlier year, and loses its imprint and page.**

    1. Max Weber, The Protestant Ethic (1905), trans. Talcott Parsons (London, 1930), 47.
    2. Ibid.
    3. Max Weber, The Protestant Ethic (1905), trans. Peter Baehr (New York, 2002), 9.

Note 2 should be page 47 of Parsons's translation, and note 3 another work. Note 2 is just `Max
Weber, The Protestant Ethic (1905)`. All three are one work, and none has `pages` in the JSON. The
imprint and page are also lost from `Max Weber, The Protestant Ethic [1905] (London, 1930), 47`, `Ann
Bell, Waterloo, 1815 (York, 1990), 4` and `Ann Bell, Napoleon (1769–1821) (York, 1990), 4`. `Ann
Bell, Paris, 1919: Six Months (York, 1990), 4` is counted as two works.

**15. A later edition is counted and spelled out as the first.**

    1. Ann Bell, Rome (York, 1990), 4.
    2. Ann Bell, Rome (York, 1990; 2nd ed., 2005), 9.
    3. Ibid., 10.

NOTES.md says that another year makes another work. All three are one, and note 3 is `Ann Bell, Rome
(York, 1990), 10`, a page in the wrong edition. `Ibid., 2nd ed. (York, 2005), 9` is counted for the
1990 book too. Its page is "2nd ed.", and a bare ibid. inherits that, and not 9.

**16. A written volume doesn't replace the earlier one, unless it comes first.**

    1. Ann Bell, Rome (York, 1990), vol. 2, 45.
    2. Ibid., p. 9 of vol. 3.
    3. Ibid., 10.

Notes 2 and 3 are in volume 3, since what's written overrides what's inherited. They come out as
`vol. 2, p. 9 of vol. 3` and `vol. 2, 10`, and both have `"volume":"2"`. It's the same with `Ibid.,
2nd ser., vol. 3, 9` and `Ibid., pt. 2, vol. 3, 9`.

**17. A page before a colon and a number in prose becomes a volume.** After BLOCH, `Ibid., 45: 300
men died.` should be page 45 and commentary. It comes out as `vol. 45, 300 [was: Ibid., 45: 300] men
died`, and the next note's `Ibid., 46` is `vol. 45, 46`.

**18. A legal case is counted for a book by an author with a party's surname.**

    1. H. W. R. Wade, Administrative Law (Oxford, 1961), 4.
    2. Roe v. Wade, 410 U.S. 113 (1973).
    3. Roe v. Wade, supra, at 120.
    4. Id. at 125.

README.md says that legal cases are marked as unresolved, but only note 2 is. Notes 3 and 4 are
counted for the book: `Roe v. H. W. R. Wade, Administrative Law (Oxford, 1961), 120`.

**19. One essay is counted as two works if its editor changes places.**

    1. Douglas Hay, "Property," in Albion's Fatal Tree, ed. Peter Burke (London, 1975), 17.
    2. Douglas Hay, "Property," in Peter Burke, ed., Albion's Fatal Tree (London, 1975), 20.

These have just the same details, but are works 1 and 2. Note 2 doesn't match the essay's entry in a
bibliography either, and a later `Hay, "Property," 21` then lists the essay twice.

**20. A pointer to several notes gives those notes as the work's pages.** After BLOCH and an ibid.,
`Bloch, supra notes 1 and 2` should be unresolved, as README.md says of such pointers. It's `Marc
Bloch, Feudal Society (London, 1961), notes 1 and 2`, and the next ibid. inherits that place. `Bloch,
supra notes 1–2, at 9` has the page "notes 1–2, at 9".

**21. A book, chapter and paragraph are split.** After `Adam Smith, Wealth of Nations (Oxford, 1976),
45`, the note `Ibid., IV.ii.9` should be one citation, as one with `I.x.3` is. It comes out as `…, IV
[was: Ibid., IV].ii.9 [unresolved: …]`, and so the next ibid. is unresolved. A full citation that
ends with `III.i.56` is split too.

### For the owner to decide
I saw each of these. They may be meant, or lie outside what README.md says is read, but can hurt.

**With no mark**
- A number on the line after a bare `Ibid.` is its page. That's so of a printed page's number, the
  label `2a.`, a label with no space after it (`3.Duby`), and the last label in notes `1`, `2`, `4`.
  Those notes also become part of the one before.
- Only a name's last word is its surname. So `Mao, op. cit.` picks Douglas Mao's book over Mao
  Zedong's, and `García, op. cit.` picks Ana García's over García Márquez's.
- After DUBY, the ibid. in `As Bloch says (ibid., 9)` is Duby's.
- In `Ibid., 9 (quoting Georges Duby, …). See also id. at 10`, the id. is Duby's, as NOTES.md says.
  Law style means the work before the parenthesis.
- A book is two works if each citation has a detail that the other lacks, as with `(London:
  Routledge, 1961)` and `trans. L. A. Manyon (London, 1961)`. `Bloch, Feudal (1961), 9` is new too.
- `Ibid., t. 3, p. 9` and `Ibid., volume three, 9` stay in the earlier volume. After an abbreviation
  and `3rd ser., vol. 12, col. 45`, `Ibid., col. 46` has no series or volume.
- `Ibid., 5 juin 1968, 2` is counted for the issue `*Le Monde*, 3 May 1968`.
- Prose is counted in `The abbreviation ibid. is used throughout`, and in `Where did he go? Rome.`
  after a book of that name. So is a citation in a quotation that has the same marks nested in it.
- `the '60s` opens a quotation if a later apostrophe can close it, and hides the citations between.
- The entry `Bodanis, David. E = mc2: A Biography. London, 2000.` is taken for an abbreviation, so
  `Bodanis, 4` picks his other book.

**With a mark somewhere**
- In Markdown, body text after a footnote's definition is read as more of that note. `The lord gave
  land.[^2]` gets an unresolved mark, and so `[^2]: Ibid., 7` is unresolved. Likewise, a list under a
  plain "Bibliography" is counted as citations in the last note.
- If files that begin with a byte order mark are joined by `cat`, each later file's first note
  becomes part of the note before, and a pointer to it is unresolved.
- A period splits a plain title, as in `The Life of Gen. Robert Lee`. `Ann Bell, Rome. The Later
  Years (York, 1995)` is rewritten and counted as her earlier Rome, and then a work with no author.
  Only the next ibid. is marked.
- A title that's hyphenated at a line's end is kept as "Feudal So- ciety", and is another work.

**Time.** It grows with the square of a list of names in one sentence. `Signed: John Ba, John Ca, …,
all of Leeds.` takes 0.9 s with 1,000 names, and 14 s with 4,000.
