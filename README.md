# Spell Out Every Ibid

The curators of a citation index can't count a footnote that says only "Ibid." `ibid` is a command
that rewrites a book's notes so that each citation stands alone. It spells out each *shorthand*,
which is an ibid., an idem, a short title or a pointer to an earlier note, and it keeps the original
wording beside it. If two works fit a shorthand, it lists both, and if none does, it says why.

## How to run it
You need the Stet toolchain. From the top of a fresh checkout, build the command and run it on the
sample notes:

    stet build -o tmp/ibid
    tmp/ibid samples/notes.txt

That file has these notes:

    1. Marc Bloch, Feudal Society (London, 1961), 45.
    2. Ibid. Few now agree.
    3. Idem, Strange Defeat (Oxford, 1949), 7.
    4. Bloch, Feudal, 60; see also Bloch, supra note 3, at 9.
    5. Bloch, op. cit., 12.
    6. Duby, op. cit., 3.
    7. Ibid., 4.

The command prints this:

    1. Marc Bloch, Feudal Society (London, 1961), 45.
    2. Marc Bloch, Feudal Society (London, 1961), 45 [was: Ibid.]. Few now agree.
    3. Marc Bloch, Strange Defeat (Oxford, 1949), 7 [was: Idem, Strange Defeat (Oxford, 1949), 7].
    4. Marc Bloch, Feudal Society (London, 1961), 60 [was: Bloch, Feudal, 60]; see also Marc Bloch, Strange Defeat (Oxford, 1949), 9 [was: Bloch, supra note 3, at 9].
    5. Bloch, op. cit., 12 [candidates: Marc Bloch, Feudal Society (London, 1961), 12 | Marc Bloch, Strange Defeat (Oxford, 1949), 12].
    6. Duby, op. cit., 3 [unresolved: no earlier work fits].
    7. Ibid., 4 [unresolved: it follows an unresolved citation].

It also counts what needs a curator's eye, in a line on standard error:

    ibid: 1 ambiguous and 2 unresolved, of 8 citations

With no file, it reads standard input. `--json` prints [a line for each citation](#json), for
counting, and `--bibliography` gives it [the works that the notes only name](#a-bibliography):

    tmp/ibid --json samples/notes.txt
    tmp/ibid --bibliography samples/bibliography.txt samples/short_notes.txt

The exit code is 0 even if some citations are ambiguous or unresolved. It's 2 for a wrong option,
input that can't be read or a bad line in the bibliography, and 3 if output was lost.

## What's proved, and what's tested
Once a citation has been read, it's proved to get the right works and page, by the rules in this
section, for any sequence of citations and any bibliography. It's also proved that the rewriting
loses nothing that the author wrote. Reading the text is only tested. So a citation that's misread
can still be counted for the wrong work or page, with no mark, and a work whose full citation was
missed is no candidate. [Known limits](#known-limits) has examples. `stet prove --thorough` checks
the proofs, and `stet test --thorough --scripts` runs the tests.

The proved rules also rely on judgments that are only tested: whether a name or a title fits a work,
whether two works, books, issues or volumes are the same, what a leaf or a shelf mark is, and where
each note and chapter ends.

Here, a *place* says where to look in a work, and is usually a page. In an archive, it may be a
*shelf mark*, such as `HO 42/95`, and a *leaf*, such as `fol. 3`. An *entry* is a work's line in the
bibliography.

### Proved
**Which work a citation gets**
- Only citations in the notes are reported, and never the bibliography's entries. The bibliography's
  works are numbered first, in its order.
- A work keeps its number and its details. Only its "hereafter" name can change, and the authors
  that it may have from a list.
- A full citation gets each earlier work that's the same, or else is one new work.
- A shorthand by itself adds no work. It only gets works from the bibliography or earlier citations.
- A shorthand gets every work that it may mean and no others. It's resolved if there's just one, and
  lists them all if there are more.
  - A shortened citation may mean any work that its name and title fit. An abbreviation fits every
    work that has it.
  - An op. cit. or a loc. cit. may mean any work that fits, if an earlier citation was counted for
    that work or listed it as a candidate.
  - A pointer may mean the works that fit in the note that it names. With no name or title, it's
    unresolved if any citation in that note is.
  - An ibid. refers to the last citation in its own note, or else to all those in the note before.
    It's unresolved if any of them is. Otherwise it may mean their works, and a name or a title
    chooses among those citations. Only with a name does it reach over a note with no citation.
  - An idem that means "the same author" stands for the author of the last citation in its own note
    or the one before. It's unresolved and adds no work if there's no such citation, or if the
    author isn't certain.
- The exception is a shorthand that names another issue or volume. It's unresolved if it names
  another issue of any article that it may mean, or another volume of any such essay. It's also
  unresolved if it may mean only articles, and names a volume that none of them is in.
- An essay "in" a shorthand is placed in the one book that the shorthand means, or in the book of
  the one essay that it means. It gets every earlier essay there that fits it, or else is one new
  work. It isn't resolved if it has no certain author, or if the shorthand means an article, several
  works or none.

**Which page it gets**
- A page that was read is never replaced by an inherited one. None is inherited where a page was
  spotted that can't be read. If a shorthand names an article's own issue and then a page, that's
  its page.
- With no page or volume of its own, an ibid. inherits the page of the last citation of that work
  among those that it refers to. If that one has no page, it gets none. The same goes for a pointer
  that means the same place.
- Loc. cit. inherits the page of the work's latest citation, and none if that was ambiguous. It
  passes over unresolved citations.
- No other shorthand inherits a page, and nor does one with its own volume. Nothing is inherited for
  a work that's only been in the bibliography so far.
- "xii, 3" is a volume and a page if the shorthand would otherwise inherit a volume in lower-case
  roman numerals. If not, it's two pages.
- If a place begins with a leaf, and the place that it would otherwise inherit has a shelf mark, it
  becomes that mark, a comma and all that was written, unless the leaf was read as having a mark of
  its own. Each candidate keeps its own mark, and no other written place gains one. Keeping a mark
  plays no part in which work a citation gets. How much of the earlier place is kept as the mark is
  only tested, and so is spotting a leaf's own mark.
- For an essay "in" a shorthand, less is proved: a written page is kept, and the essay inherits no
  page if it's resolved.

**What's written out**
- The rewritten notes are the input with nothing changed but its citations. Each of those keeps its
  wording, and gains only its expansion, its mark and perhaps a period.
- An expansion is the work's wording, and then the volume and pages that the citation got.
- The record for a line of JSON has the citation's work and pages, or else all of its candidates.

### Checked as it runs
That the citations are in order, and don't overlap, is checked as the notes are rewritten. That the
scan of a note or an entry never passes its end is checked at each step. When the scan corrects
itself and starts a citation again, it's checked that the correction is a new one. The program isn't
proved to finish, or to be free of panics.

### Only tested
- Finding the notes, chapters, headings, citations, dates and pages in the text is only tested. That
  covers which form a wording has, where it ends and when a period is added, and each rule under
  [What it reads](#what-it-reads).
- So it's only tested that a work is one work at any page, that its first wording has no page in it
  and goes as far as its imprint, and that no commentary or second citation is taken into a
  citation.
- It's only tested that a shelf mark is kept whole and takes in nothing from the sentence after it,
  and how much of it is kept before a leaf.
- Reading the bibliography is only tested. That covers its bad lines, spelling out its entries and
  dropping their pages, turning their authors' names round, and giving abbreviations to works and
  finding them in the notes.
- Telling books, essays and articles apart is only tested, and so is putting a work's wording
  together from its first citation, or an essay's from its book's.
- It's only tested which authors a work may have if it's listed after another, and which of them an
  idem after it means.
- Remembering the volume that an essay was cited in is only tested. So are the volume of an essay
  "in" a shorthand, and the pages and shelf marks that its candidates inherit.
- It's only tested that each citation is passed on with the page and issue that were read for it,
  and with its note's number.
- The order of candidates, the reason that an unresolved citation is given, the counts on standard
  error, and reading and printing are only tested. So is encoding one line of JSON for each
  citation.

The tests have examples of each form, in a file for each subject. They compare the whole output for
generated books with a plain model's, with and without a bibliography, and they undo the marks in
jumbled notes and expect the input back. Many of them try every combination of a few wordings, or
compare two that should mean the same, such as an idem and the author's name. They also run books of
20,000 notes, which take up to a few seconds. Time grows with the number of citations times the
number of works, so give it a book at a time.

## Known limits
The program is known to get these wrong. Each leaves no mark, unless one is mentioned. TNA, BL, HO
and CJ stand for abbreviations in a bibliography. The sections after this one give more limits, each
beside its rule.

### A citation is counted for the wrong work
- Coauthors who share a surname, or who are joined by "et", "und" or a slash, are read as the last
  one alone. `S. and B. Webb, op. cit.` is counted for a book by Beatrice Webb only, and `Bloch et
  Febvre, op. cit.` for one by Febvre.
- A letter with a page or a leaf is counted for a book whose author has its recipient's surname.
  `Smith to Hill, fol. 2` goes to Christopher Hill's book, and likewise `Diary, 3 May, p. 4` goes to
  Henry May's.
- A legal case that's cited in short is counted for a book whose author has a party's surname. `Roe
  v. Wade, supra, at 120` goes to a book by Wade.
- An author with "III" doesn't fit his own surname, in a note or an entry. After `John Smith III,
  Rome` and `Ann Smith, Rome and Greece`, `Smith, Rome` is Ann's, and `John Smith, op. cit.` is
  marked as unresolved.
- Only a name's last word is its surname. `Mao, op. cit.` picks Douglas Mao's book over Mao
  Zedong's, and `García, op. cit.` picks Ana García's over García Márquez's.
- A later edition is counted and spelled out as the first if it's written as `Rome (York, 1990; 2nd
  ed., 2005)`. So is `Ibid., 2nd ed. (York, 2005), 9`, whose page becomes "2nd ed.".
- A work whose full citation can't be read is never a candidate. After Ann Bell's `Rome (York,
  1990)` and `Greece (York, in press)`, `Bell, op. cit.` is Rome. So is `Bell, ed., op. cit.` after
  an essay `in Ann Bell, ed., Greece (York, 1992)`.
- An ibid. means the citation before it, whatever the prose says. After Duby is cited, the one in
  `As Bloch says (ibid., 9)` is Duby's. So is the id. in `Ibid., 9 (quoting Duby, Orders, 5). See
  also id. at 10`, though law style means the work before the parenthesis.
- Only English months are known. `Ibid., 5 juin 1968, 2` is counted for the issue `*Le Monde*, 3 May
  1968`.

### A work is made up, or counted twice
- A review becomes a work by the author who was reviewed. `Bo Cole, review of Rome, by Ann Bell, AHR
  96 (1991): 5` is counted as `Ann Bell, AHR 96 (1991)`.
- A person with a title and dates becomes a work, and takes the next ibid. That's so in `Thomas
  Cromwell, Earl of Essex (1485–1540), agreed`.
- A question mark before a subtitle splits a plain title. In `Robert Dahl, Who Governs? Democracy
  and Power (New Haven, 1961)`, the first half is marked as unresolved and the second is a work with
  no author, which `Dahl, op. cit.` doesn't find. A period does the same, as in `The Life of Gen.
  Robert Lee`. And the first half of `Ann Bell, Rome. The Later Years (York, 1995)` is counted for
  her earlier Rome. Italics avoid these.
- An essay is two works if its editor changes places, as from `in Albion, ed. Peter Burke` to `in
  Peter Burke, ed., Albion`.
- A book is two works if each citation has a detail that the other lacks, as with `(London:
  Routledge, 1961)` and `trans. L. A. Manyon (London, 1961)`. A short title with a date, as in
  `Bloch, Feudal (1961), 9`, is a new work too.
- A title that's hyphenated at a line's end is kept as "Feudal So- ciety", and is another work.
- An abbreviation and a plain page can run on into a full citation whose title begins with a word
  such as "On". `TNA, 45 in J. S. Mill, On Liberty (London, 1859)` is counted as one new work.
- Prose is counted in `The abbreviation ibid. is used throughout`, and in `Where did he go? Rome.`
  after a book of that name. So is a citation in a quotation that has the same marks nested in it,
  as in `"see "Rome," ibid., 4"`.

### A citation gets the wrong place
- A volume of xc or higher doesn't replace the earlier one. After `CJ, vol. lxxxix, 45`, `Ibid.,
  vol. xc, 4` is spelled out with both volumes, and stays in lxxxix.
- Nor does a volume that comes after other words, as in `Ibid., p. 9 of vol. 3` and `Ibid., 2nd
  ser., vol. 3, 9`, or one that's written as `t. 3` or `volume three`. After `CJ, 3rd ser., vol. 12,
  col. 45`, `Ibid., col. 46` has no series or volume.
- `v. 2, p. 45` is read as volume five, which the next ibid. inherits. After `1:4, 2:9`, `Ibid., 10`
  is in volume 1.
- A page before a colon and a number in prose becomes a volume. `Ibid., 45: 300 men died` is page
  300 of volume 45, and the next ibid. stays in that volume.
- A pointer with a name that points to several notes gives them as its pages. `Bloch, supra notes 1
  and 2` has the place "notes 1 and 2", which the next ibid. inherits.
- A book, a chapter and a paragraph can be split. `Ibid., IV.ii.9` has the place "IV", and the rest
  is marked as unresolved, as is the next ibid. `I.x.3` is read whole.
- A pointer's shelf mark is split at its slash. `See note 1 above, 42/96, fol. 1` has the place
  "42".
- A period with no space after it still ends a shelf mark. After `BL, Royal MS 18.D.II.`, `Ibid.,
  fol. 2` is "Royal MS 18, fol. 2".
- One `Ibid., p. 4` or `Ibid. (fol. 5)` loses the shelf mark for each leaf that follows.
- Prose with a number in it becomes the page in `Bloch, op. cit., discusses the events of 1066 at
  length`.
- Loc. cit. passes over an unresolved `Ibid., 90`, and inherits the page or the shelf mark before
  that.
- A number on the line after a bare `Ibid.` is its page, unless it's read as a label. That's so of a
  printed page's number, the label `2a.`, a label with no space after it (`3.Duby`), and the last
  label in notes `1`, `2`, `4`. Those notes also become part of the one before.

### Text is passed over, or taken for a note
- A note's later paragraph is taken for a heading if its first line is short and begins with a word
  such as "Part" or "Chapter", as `Part of the story is told in` does. The citations in the rest of
  that note are lost.
- The apostrophe of `the '60s` opens a quotation if a later one can close it, and hides the
  citations between.
- The entry `Bodanis, David. E = mc2: A Biography. London, 2000.` is taken for an abbreviation, so
  `Bodanis, 4` doesn't find it.
- In Markdown, body text after a footnote's definition is read as more of that note. `The lord gave
  land.[^2]` is marked as unresolved, and so an ibid. in the next footnote is too. Likewise, a list
  under a plain "Bibliography" is counted as citations in the last note.
- If files that begin with a byte order mark are joined by `cat`, each later file's first note
  becomes part of the note before. Its label is marked as unresolved, and so is a pointer to it.

### A very long sentence is slow
Time grows with the square of a list of names in one sentence. `Signed: John Ba, John Ca, …, all of
Leeds.` takes about a second with 1,000 names, and 14 seconds with 4,000.

## What it reads
The input is UTF-8 text. A note begins with `3.`, `3)`, `3`, `[3]` or `[^3]:`, and may run over
several lines. If no line has a label, each line is a note. A stray number isn't a label, as in `42
U.S.C. § 1983`. Text before the first note, or between a heading and the next note, is only copied.
A title can be in quotation marks or in `*italics*`. It can also be plain, but then a question mark
or a period can split it.

A heading begins with `#` or a word such as "Chapter", even if it's really a note's later paragraph.
Any other line is one too if it stands between blank lines, just before a later chapter's note 1,
and has no period after its last word. It may begin with a number, but not the one that would carry
on the notes, and it adds no chapter of its own. The rule has a limit each way. `3. The Terror` is a
note if it follows note 2, and so is `1. The Terror` before any note. A title that has a period or
two lines is part of the note before. And a chapter's last paragraph goes unread if it's one line
with no period, as does such a last note if it skips a number, unless it's a Markdown footnote.
Since `1. The Terror` can be a title, a later chapter's only note goes unread too, if it's set like
one, as `1. Bloch, Feudal, 9` may be.

HTML isn't read, so take its tags out first: `<em>Ibid</em>., 46` shows the earlier page. Nor is the
program's own output, where a second run counts each expansion and its `[was: …]` as two citations.

A wrapped line or a list's item that begins with a number stays in its note, if the numbering of the
notes around it shows that. A list's "1." may then be marked as a reference that can't be read. The
rule has a limit each way. A list is taken for a new chapter if it's in a chapter's last note, has
more than 12 items, or looks just like the notes and ends at its own note's number. And with no
heading before it, a chapter numbered 1, 2, 4 that follows a note 3 begins with what's taken for a
list.

| Form | Examples | Inherits a page |
|-|-|-|
| Full, which needs a date | `Bloch, Feudal Society (London, 1961)`, `Scott, "Gender," AHR 91 (1986): 1053` | no |
| Full, in law style | `Hart, The Concept of Law 79 (1961)`, `Dworkin, Rules, 35 U. Chi. L. Rev. 14, 22 (1967)` | no |
| Same work | `Ibid.`, `Id. at 9`, `Idem, 9`, `Bloch, ibid.` | yes |
| Same author | `Idem, Title`, `Eadem, Title`, `———, Title` | no |
| Shortened | `Bloch, Feudal, 9`, `Bloch, 9`, `*Feudal*, 9`, `Bloch, op. cit.`, a name given by `(hereafter FS)` | no |
| Same place | `Bloch, loc. cit.` | yes |
| Pointer with a name | `Bloch, supra note 3`, `Bloch (n 3) 9`, `Bloch, Feudal (cited in n. 3)` | no |
| Pointer alone | `See note 3 above` | yes |
| Essay in a shorthand | `Hay, "Property," in ibid.`, `Idem, "Poaching," in Burke, op. cit.` | no |

Shelf marks that follow no shorthand, letters, legal cases, author-date references and pointers to
several notes, or into another chapter or book, can't be resolved. They're usually marked as
unresolved, but one that has an author's surname in it can be counted for that author's work, as
[Known limits](#known-limits) shows. Citations are told from commentary by their shape, so one that
reads just like prose can be missed, and prose that reads like one can be counted.

Nothing in a quotation is a citation, unless the same marks are nested in it. A single quotation
mark after an s is taken for a possessive if a word follows it. So in `‘vassals’ and`, the quotation
runs on to any later mark that could close it, and a citation between them is missed.

### A work that's cited in full again
It's the same work if one citation has all the details of the other, in the same order, and it keeps
its first wording. So a vague citation stands for later ones that differ from each other, with no
mark: after `J. Smith, Rome (York, 1990)`, John Smith's and Jane Smith's are both counted for it. So
are `Rome: The Republic` and `Rome: The Empire`, and two articles in one issue can be one work in
that way, even if the bibliography lists both. Titles that differ only in small words, such as
`Letters to` and `Letters from`, are one title.

### A year before the imprint
A year or a range isn't the date if an imprint in parentheses follows it, with at most a subtitle,
translator, editor or edition between. It stays in the wording, and the imprint dates the work. So
`Ethic (1905), trans. Talcott Parsons (London, 1930)` and `Paris, 1919: Six Months (York, 1990)` are
each read whole. An article stays in its own issue, though, even if a reprint's imprint follows.

These are the limits:
- The citation ends at the year if anything else comes between, even a volume. So `Capital (1867),
  vol. 1 (London, 1976), 4` loses its imprint and its page, as does `(1845), in Works (London,
  1975)`. It also ends there if a subtitle reads like a name and a title, as in `(1961): Lords,
  Vassals (York, 1990)`.
- A remark that's shaped like an imprint is taken for one, as in `(1961) (Reviewed by Duby, 1962)`.
- `Ethic (1905)` alone is counted for an earlier `Ethic (1905), trans. Parsons (London, 1930)`, as
  that work with fewer details. If it comes first, they're two works, since it would otherwise stand
  for every translation.

### An author's works in a list
A full citation with no author may be by the author of the citation before it, if only a comma,
"and" or both come between them, and so on down a list. So after `Bloch, Feudal Society (London,
1961), and Strange Defeat (Oxford, 1949)`, the name Bloch fits both, in a shorthand or a later full
citation. The second is an earlier work, or an entry in the bibliography, if it would be the same
with that name. Otherwise it's spelled out with no name. This doesn't apply after a semicolon, or to
a work that's dated to a day.

The rule has a limit each way. The name also fits a listed work that really has no author, such as
`Domesday Book (London, 1783)`. And it doesn't fit one after other words, such as `and also`, so
`Bloch, op. cit.` then picks the first work alone.

### After a note with no citation
Such a note may be commentary, or a source that wasn't recognized, such as an interview. So if the
next note's first citation is an ibid. or a same-author mark, it's unresolved and adds no work. So
is an essay that's by such an idem or in such an ibid. An ibid. with a name, as in `Duby, ibid.`,
still reaches back, and any ibid. reaches over commentary inside its own note.

The rule has a limit each way. An ibid. after a note that really is commentary is marked too. And if
a source is missed in a note that also has a citation, as in `Duby, Orders, 5. Smith told me so.`,
an ibid. after it is counted for that citation, with no mark.

### Idem in prose
An idem or eadem with no page, title or pointer is commentary when it comes straight after a word of
prose, as in `et idem rex`. It's still a citation after punctuation, after a word that announces
one, such as "see", "cf." or "quoting", and after one that can lead up to one, such as "in", "by",
"from", "of", "to", "and" or "also".

The rule has a limit each way. The one in `Few follow idem` is missed. And Latin is still counted in
`in eadem villa`, at the start of a clause, and before a number, as in `et idem 40 solidos`.

### A shortened citation before other words
A name, a comma and a title, followed by a comma and any word in lower case, are a shortened
citation if an earlier work fits them, as in `Bloch, Feudal Society, discusses this` or `Bloch,
Feudal, conclusion`. Words that aren't a page stay after it, untouched, and it then has no page. A
capitalized word just before the name is taken for part of it, so `Even Bloch, Feudal, agrees` is
missed.

### A second citation in a place
Words after an ibid., op. cit., loc. cit. or abbreviation and a comma are usually its place. But the
place ends before any full citation, and before a name and a title that fit another earlier work. A
name with op. cit., loc. cit. or a pointer ends it too. The words that lead up to that citation,
back to the last number or punctuation, are commentary. So in `Ibid., following Bloch, Feudal, 9`,
the ibid. has no page. In `Ibid., Bloch, Feudal, 9`, the comma is read as a semicolon would be.

The rule has a limit each way:
- A name and a title are still taken for the place, word for word, if they fit no earlier work or
  only the ibid.'s own.
- So is a name, a title, an abbreviation or a pointer alone. `fol. 3, printed in Bloch, 9` and `fol.
  3, printed in CJ, 45` are each one place, and neither Bloch nor CJ is counted.
- So is a new work that looks like an archive's document: one that's dated to a day and has no
  periodical after a marked title, or a plain title with a bare year, unless it has a given name and
  a place (`Ann Bell, Rome, York, 1990`).
- A document that does look like a publication is counted as one, as in `TNA, HO 42/95, John Smith,
  Deposition (1820)`.

### Essays
An author or idem, a title in quotation marks, "in" and any shorthand make one citation, of that
essay. It's spelled out with the book that the shorthand means, or with the book of the essay that
it means. It's a new work, unless an earlier essay in that book fits its author and title, and it
keeps a volume as the shorthand would. If the shorthand is ambiguous or unresolved, the citation is
marked as the shorthand would be. If it means an article, the citation is unresolved.

### A name or a title before an ibid.
If only a name, a title or both, and a comma, come before "ibid." or "in ibid." in its clause, and
it means an article or an essay, they're part of the citation. It's that work if they fit it, and
otherwise unresolved. So `"Fire at York," ibid., 7` and `Linebaugh, in ibid., 80` aren't counted for
another piece. The clause is taken to begin after any "see" or the like, and "id." is an ibid.
Nothing is taken in after a book or after prose, or if the ibid. is ambiguous or unresolved anyway.

The rule has a limit each way:
- Other words can pass for a name or a title, and are marked, as in `"We shall fight," ibid.` and
  `Smith to Jones, in ibid.` With no "in", the end of a plain title is taken for a name, so `Riot at
  Leeds, ibid.` is marked even after that article.
- The earlier piece is still counted if there's no comma, as in `"Who Burned York?" ibid.`, or if a
  plain title reads like prose, as in `On Liberty, in ibid.` and `Cole, A reply, in ibid.` So is
  Scott's piece in `Reply to Scott, ibid.`, unless that title begins with "A", "An" or "The".

### Lettered pages
One capital letter with digits straight after it, such as `A14`, is a page wherever a number would
be one after a comma, a colon, "at" or "p.". Before a full citation's date it stays in the work, as
in `Bell, Roads, A1 (1961)`. In `Dornberger, V2, 45` it's the title if an earlier work fits that,
but in `Idem, V2, 45` it's a page, unless it's in italics. With nothing to lead up to it, as in
`Greenhouse (n 4) B4`, it isn't a page, except straight after an ibid.

### Volumes in roman numerals
A lower-case roman numeral before a comma and a page in figures is a volume if it's i to iv, as in
`Ibid., ii, 8`, or if the citation would otherwise stay in a volume with a lower-case roman number.
After "p." or "pp." it's a page.

The rule has a limit each way. Pages ii and 8 are read as a volume and a page, unless they have
"pp.". And a higher volume is read as a page where no such volume is inherited, as in a full
citation or `Gibbon, op. cit., xii, 3`, or if prose follows its page with no comma.

### Pages that can't be read
If a shorthand has what's plainly a page, but that can't be read, the citation has no page and
inherits none. That's so of `Ibid., xcii`, `Ibid. (9)`, `Ibid., my italics, p. 9` and `p. 9 of
ibid.` A page after it is only looked for in the rest of the clause, as far as a capitalized word or
one such as "and" or "quoting". So the earlier page is still shown in `Ibid.; p. 9` and `Ibid., and
p. 9`. The other way, a number straight after an ibid. is its page, even in `Ibid. 40 were killed`.

Nor does a shorthand inherit a page before a comma and a word in lower case that isn't read as a
page, as in `Ibid., appendix B` or `Ibid., e1234`, unless that word opens commentary. These do:

> also, although, and, are, argues, as, because, but, cf., cited, citing, compare, emphasis, for,
> has, have, is, italics, my, on, or, quoted, quoting, since, though, unlike, was, were, when,
> where, whereas, which, while, who, whose, with

After "see", the next word decides. The rule has a limit each way. Commentary that opens with
another word, as in `Ibid., discussing this`, leaves the citation with no page. And the earlier page
is still shown if the place comes later, as in `Ibid., my italics, appendix B`, or has no comma
before it, as in `Ibid. (appendix)`.

### Pages that look like years
If only one number follows a name and a title that fit an earlier work whose date is in parentheses,
it's a page, as in `Dworkin, Hard Cases, 1470`, unless it's that work's own year. That goes for idem
and a title too.

The rule has a limit each way. Another edition that's given only as `Bloch, Feudal Society, 1989` is
read as a page. And a number from 1450 to 2100 still dates a new work, with no mark, if another
number follows, if there's no name, or if the earlier work's date isn't in parentheses. To avoid
that, write "p." or "at".

### Pages before the date
A title can end in a number too, so pages are only looked for before a parenthesis that holds just a
year, or has "ed.", "eds." or "trans." just before the year, and has no page after it.

- A number, range or list between a plain or italic title and the parenthesis is the pages. It stays
  in the title if it's inside the italics, or begins with a number from 1000 to 2100.
- In `35 U. Chi. L. Rev. 14, 22 (1967)`, the first page belongs to the work, whatever its size. Any
  that follow are the pages.

The rule has a limit each way. `Heller, Catch 22 (1961)` is read as page 22 of *Catch*, and likewise
`"Gender," in AHR 91 (1986)` as page 91 of a book. In `Tribe, Constitutional Law 1200 (1988)`, the
page stays in the title, so that another page counts as another work. To avoid both, give a page
after the date.

### Issues of a periodical
A shorthand that names another issue, in English or in figures, is unresolved. That's one that gives
a number and another year in parentheses after a journal article, as in `Ibid., 92 (1987): 14`, or
another day after a work that's dated to a day, as in `Ibid., May 5, 1920, 7`.

A date in figures, such as `5/5/1920`, `5.5.20` or `1920-05-05`, is another issue after any work
that's dated to a day, even if it may be the same day. After any other work, it's the page, whole.
It needs a day, a month and a year, so `Ibid., 5/5` is just a place.

If a shorthand names the same issue again and a page follows, as in `Scott, loc. cit., 91 (1986):
1060` or `Ibid., May 3, 1920, 7`, that page alone is its page. After an ibid., op. cit. or loc. cit.
that means a book, a date such as a diary's entry is its page.

### Another volume of an essay or an article
A shorthand that names another volume than its essay's is unresolved, as `Ibid., vol. 4, 7` is after
an essay in volume 3. An essay's volume is the one in its book's details, or the last that it was
cited in, and 3 is the same as iii. Another essay "in ibid." may be in any volume, unless the book's
details name one.

`Ibid., vol. 92, 14` is unresolved after an article in a journal's volume 91, unless it may also
mean a work that could be in volume 92. A roman numeral is only compared if the journal has them.

The rule has a limit each way. A part that's written like a volume, as in `Ibid., II, 7`, is taken
for one. And a bare number in the book's details, as in `Works, 3 (York, 1990)`, isn't. Nor is a
volume that comes after other words in the shorthand, or one of xc or higher.

## A bibliography
`--bibliography FILE` gives the works that the notes only name. The file is UTF-8, with an entry or
an abbreviation on each line. Blank lines, and those beginning with `#`, are skipped. Given
samples/bibliography.txt:

    Bloch, Marc. Feudal Society. Translated by L. A. Manyon. London, 1961.
    ———. Strange Defeat. Oxford, 1949.
    CJ = Journals of the House of Commons

and samples/short_notes.txt:

    1. Bloch, Feudal, 45.
    2. Bloch, op. cit., 46.
    3. CJ, ii, 45.
    4. Ibid., 47. The CJ says no more.

it prints:

    1. Marc Bloch, Feudal Society, trans. L. A. Manyon (London, 1961), 45 [was: Bloch, Feudal, 45].
    2. Marc Bloch, Feudal Society, trans. L. A. Manyon (London, 1961), 46 [was: Bloch, op. cit., 46].
    3. Journals of the House of Commons, vol. ii, 45 [was: CJ, ii, 45].
    4. Journals of the House of Commons, vol. ii, 47 [was: Ibid., 47]. The CJ says no more.

A work in the file counts as already cited, and ranks equally with those from the notes. But op.
cit. and loc. cit. only fit it once a citation has been counted for it or listed it as a candidate,
and no ibid., idem or pointer refers to an entry. The file's works are numbered and listed first, in
its order, and keep their first wording.

A line is bad if it's neither an entry nor an abbreviation with both sides, or has a dash with no
authors to stand for. Then no notes are printed, and standard error names each bad line. A divider
such as `* * *` or `________` is bad, and so is `CJ = ___`, since asterisks and underscores alone
are no wording. Any other marks after ` = ` are one, as in `CJ = ?`.

### Entries
An entry is one full citation as a note would give it, or a book, article or essay in bibliography
style. In that style, names that come surname first are turned round, the periods between parts
become commas, and the imprint goes in parentheses. "In", "edited by" and "translated by" become
"in", "ed." and "trans.", and other words are kept. `———.` or `---.` stands for the authors of the
entry before. Any entry's pages are dropped, and so is a web address after them.

These are the limits:
- The date has to come last, apart from pages and a web address. So author-date style is a bad line,
  and so is an entry with a remark or "2 vols." after its imprint.
- The styles can't be freely mixed. `Bell, Bo. Rome, York, 1990` and `Bell, B., Rome. York, 1990`
  are bad, and `Bell, B. Rome (York, 1990)` is kept as a note's wording, with the title "B. Rome".
- A period in a plain title ends it, unless it's an initial's or a common abbreviation's. The other
  way, `Vitamin C. York, 1990` is bad, though `Charles I.` is read. Italics avoid both.
- One word after an author's initials is a middle name if a title follows it, as in `Woodward, C.
  Vann. Origins.` So a title of one word is misread before a series, as in `Bell, B. Rome. Past and
  Present Publications.`, unless that has a word such as "Series" or "Classics". Italics avoid that.
- Numbers after the title of an essay's book are its pages, unless they begin with one from 1000 to
  2100. So `In Rome, 300–600.` loses them, unless they're in italics or `, edited by` follows.
- A body whose name a note's reader wouldn't take for an author, such as `Commission on the Poor`,
  is part of the title.

### An entry with commas, surname first
An entry in a note's form may begin with a surname, a comma, up to three given names or initials,
any coauthors or "ed.", and then a comma and the title. Its names are turned round, and the rest is
read as in a note. So `Thomas, Keith, Religion and the Decline of Magic (London, 1971)` is the same
work as a note's `Keith Thomas, Religion…`, and is spelled out like that. `———,` stands for those
authors in the next entry.

The words after the first comma are given names only if the surname is one word, apart from "de",
"Le" and the like, and a title still follows. Initials alone count after any surname. Details that
begin with a number or a lower-case word aren't a title, and nor is a volume, an edition, the place
in `Hobbes, Leviathan, London, 1651` or the journal in `Scott, Gender, AHR 91 (1986): 4`.

The rule has a limit each way:
- A short title is taken for given names if other capitalized details follow it. So `Marx, Capital,
  Penguin Classics (London, 1976)` is by "Capital Marx". Likewise `Ames, Bell, Cole and Dunn, Rome`
  is by "Bell Ames". Begin with a given name or an initial to avoid both.
- Given names are taken for a title after a longer surname, as in `Le Roy Ladurie, Emmanuel,
  Montaillou (London, 1978)`, or if there are more than three. So they are if the real title could
  be a detail, as in `Burke, Peter, Popular Culture, 1978`. Such a work is counted again if a note
  cites it in full. `Orwell, George, 1984 (London, 1949)` is a bad line. Put the surname last to
  avoid these.

Coauthors need an "and", and each needs a given name or an initial, all in the same order. Names in
the notes aren't turned round, so a note's own `Thomas, Keith, Religion…` is another work.

### Abbreviations
`CJ = Journals of the House of Commons` gives a work an abbreviation, which is all that's before the
first ` = `. If the rest is an entry, it's that work. Otherwise it's a book, kept word for word,
that only its abbreviations fit. The same wording twice is one work.

An abbreviation matches as whole words, with the same capitals, in italics or not, and the longest
wins. It's a citation if a place with a digit or "s.v." follows it, or if it's alone in its clause
apart from "see" and the like. Otherwise it's commentary. Its place is read as after an ibid., but
nothing is inherited. An essay can be "in" it. It lists every work that has that abbreviation, also
from a "hereafter", and any other that its words fit as an author or a short title.

It's left alone inside another citation. That's so in a shorthand's place, after an article's title
or a volume's number, as in `88 HLR 1457`, and after an author, as in `Bloch, FS, 45`. It's also so
at the start of a full citation with an imprint, or of a shortened one that an earlier work fits,
unless a shelf mark and then another author's citation follow it.

These are the limits:
- Prose can pass for a place, as in `The AHR, founded in 1895, agreed`. The other way, `CJ, passim`
  and `CJ, xii` are commentary, and so an ibid. reaches over them if their note has a citation.
- A place that begins with a word needs its comma, as in `TNA, SP 16/451/57`.
- A second abbreviation is part of a place that's taken word for word, as in `Ibid., CJ, 45` or
  `TNA, HO 42/95, CJ, 45`. A semicolon avoids that.
- A capitalized word and a comma that open a clause are taken for an author, so `Famously, CJ, 45`
  is unresolved.
- A mistake in the entry after ` = ` isn't reported, since that's then a wording with no date.

## Shelf marks
After an abbreviation, an ibid., op. cit. or loc. cit., a shelf mark is the place, word for word. It
may begin with a word after a comma, as in `TNA, HO 42/95, fol. 3`, or with numbers joined by
slashes, as in `HO 42/95, fol. 3`. It ends at a period, a semicolon, a parenthesis, a new paragraph,
another citation that's found, or a comma and a word such as "and" or "which". The period of `3
ff.`, `95/A.` or `Harley MSS.` ends it too, if a sentence follows.

These are the limits:
- It takes in the rest of its clause, as in `HO 42/95 shows this`, `HO 42/95 and HO 40/1` and `Ibid.
  2/3 of them died`.
- It ends at a clipped word that the program doesn't know, as in `HO 42/95, memb. 3`.
- Three numbers that could be a date in figures are one, and only pages and leaves are read after
  them. So `SP 16/4/57, m. 3` is whole, but `SP 16/4/57, item 3` leaves out "item 3".
- A slash after a volume or a comma still ends the place, as in `Ibid., ii, 42/95`.
- If it ends with a person's initial or a word such as "Co.", the next sentence is taken in, unless
  that begins with a common word such as "The" or "See".

### Manuscripts
A period doesn't end a place that has no digit yet, if it follows a capitalized word that's next to
"MS" or "MSS". So `Add. MS 32712`, `Harl. MSS 286` and `MS Rawl. D 912` are each one place. It does
end it if the next words read as a sentence or a citation, as in `Ibid., Cotton MS Nero. Few agree.`
The digits of a leaf before "of" don't count, so `fol. 4 of Add. MS 32712` is one place too.

The rule has a limit each way. A sentence that looks like more of a shelf mark is taken in, as in
`Ibid., Index. MS 12 has a gap` or `Ibid., MS Nero. Unpublished.` And a mark still ends at a clipped
word that isn't next to "MS" in capitals, as in `MS Eng. hist. c. 12`, `Add. 32712` and `Add. Ms.
32712`, or before a number that runs into prose, as in `MS Harl. 286 shows this`. An ibid. then gets
only the first part. An abbreviation isn't counted, since its place has no digit.

### Leaves
A leaf is "fol.", "fols.", "fo.", "fos.", "f.", "ff.", "folio", "folios", "m." or "mm.", and then a
number, in figures or in lower-case roman numerals up to lxxxix. Any but "f." and "m." may begin
with a capital.

Before a number, "fo.", "fos." and "mm." are read wherever "fol." is. The period still ends the
sentence in `FO.`, in a name such as `Dario Fo.`, and in a length before prose, as in `30 mm. 40
copies survive`. A line that ends with "mm." only leads up to a number on the next if a comma or a
slashed mark comes before it.

### A leaf keeps its shelf mark
After `TNA, HO 42/95, fol. 3`, the place of `Ibid., fol. 4` is `HO 42/95, fol. 4`. When an ibid.'s
place begins with a leaf, it keeps all that comes before the first leaf, "p." or "pp." of the place
that it would otherwise inherit, or all of that place if it has none. Nothing is kept unless that
part has a shelf mark: numbers joined by slashes, "MS" or "MSS" in capitals, or the word "box". Nor
is anything kept if "of" and a shelf mark follow the new leaf, as in `Ibid., fol. 4 of HO 42/96`.
The whole new place is `pages` in the JSON, and is what the next ibid. inherits.

The same goes for each form that inherits a page, and each candidate keeps its own shelf mark. It
doesn't go for op. cit., a short title, an abbreviation or a shorthand that gives a volume.

The rule has a limit each way:
- A mark that comes after the earlier leaf isn't kept. So `HO 42/95, fol. 3, HO 42/96, fol. 1`
  leaves the first mark, and `fol. 4 of HO 42/96` leaves none. Nothing is kept of another kind of
  mark, such as `HO 42`, or before another kind of place, such as `p. 4` or `f. A3`. Nor is it where
  the leaf isn't read as the place, as in `Ibid. (fol. 4)`, or in `Id., Fol. 4`, where the capital
  makes it a title.
- Too much is kept if the earlier page is written in another way, as in `HO 42/95, 3` or `HO 42/95,
  f. A3`. A letter's names and date are kept too, though the new leaf may be another letter's. And a
  date or pages with a slash, such as `3/5/1666` or `45/6`, pass for a mark.

## JSON
Each line has `chapter`, `note`, `original` and `status`. A `resolved` citation adds `work`,
`citation`, and `volume` and `pages` if it has them. An `ambiguous` one adds `candidates`, each with
those four fields, and an `unresolved` one adds `reason`. All citations of a work have the same
`work` number. `chapter` starts at 1, and goes up each time that the notes' numbering starts again.

    {"chapter":1,"note":"2","original":"Ibid.","status":"resolved","work":1,"citation":"Marc Bloch, Feudal Society (London, 1961), 45","pages":"45"}
