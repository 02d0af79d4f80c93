# Notes

## Rules that must always hold
README.md gives the limits of each, and the wordings that are known to be misread.

1. A shorthand is only ever credited to a work in the bibliography, or one cited earlier in the
   notes. The book that an essay is spelled out with has been named earlier too.
2. A page that the author wrote is never replaced by an inherited one.
3. If two works fit, I'm shown both, wherever each was given, and neither is picked for me.
4. An ibid. that follows an unresolved citation stays unresolved. An ibid. or idem with no name is
   never resolved from a note earlier than the one just before it.
5. Nothing that the author wrote is lost: commentary is untouched, and each expanded citation has
   its original wording beside it.
6. A work is one work at whatever page it's cited, and whether its entry gives the author's surname
   first or last. It's spelled out with that citation's pages alone.
7. A citation that names one issue, article or essay is never counted for another.
8. The bibliography is never counted: every citation that's reported stands in a note, and no page
   is ever inherited from an entry.
9. A shelf mark that's read is kept whole, and takes in nothing from the sentence after it. A
   shorthand that can inherit a page, and gives only a leaf, is spelled out with the whole shelf
   mark of the citation that it refers to, and never with the earlier leaf. That never changes which
   work it's counted for.
10. A place never takes in a citation of another known work.

## Other rules
- Where it's a choice between a gap and a guess, the program leaves the gap, since a wrong count is
  harder to notice than a missing one.

### Ibid., op. cit. and idem
- A title is no name, so "*Feudal*, ibid." doesn't reach over a note with no citation. Nor does
  "Duby, id.", which is an idem. "Idem, infra note 9" keeps its own reason there.
- No ibid. reaches over something that's marked as a reference that can't be read.
- An ibid. after an ambiguous citation lists the same candidates, even with a name before it.
- Op. cit. or loc. cit. with no name or title is unresolved.
- "Eidem", "iidem" and "eaedem" are commentary in prose, just as idem is.
- "Idem, supra note 3", "Idem, Title, ibid." and "Idem, Title, loc. cit." are read as they would be
  with the author's name. "Idem, loc. cit." alone is an ibid.

### Pointers
- Works are remembered for the whole book, but a pointer only reaches earlier notes in its chapter.
  "Note 1" finds a note that's labeled "01".
- "See note 3, chapter 2" and "See note 3 on p. 45" say where the note is, and are unresolved. With
  a name, "supra" or "above", the chapter or page is taken to be in the work.

### Names and titles
- Names and titles match whatever their case and accents. A short title's words have to be in the
  full title, in order. "Marx" doesn't fit "Marx and Engels", but "Marx et al." does. "Bell Sr."
  doesn't fit "Bell Jr.", but "Bell" fits both.
- A phrase that could be prose, such as "in Thompson, Making", counts only if an earlier work fits
  it.
- The work that fits a shortened citation before other words may be in the same sentence. The whole
  name has to fit, so "Maurice Bloch" and "Duby and Bloch" aren't Marc Bloch.
- "Bloch, Feudal, and Duby, Orders" is two citations if a work fits the first, unless those three
  names have been cited as coauthors. "Hay, Property, in ibid." is one, if an essay fits it.
- Before an ibid., a quotation that follows a colon and has words of prose in it isn't a title. Nor
  are "Notably", "Discussed by Hay" and "Table 3" names or titles there.

### Which works are the same
- A work that's cited in full with another year is another work. A second "hereafter" replaces its
  first.
- A year before an imprint is part of the title for a shortened citation, and a full one may leave
  it out. A parenthesis with a month in it, or that ends like "in 1980", isn't such an imprint.
- A word more in a newspaper's name makes it another newspaper, though a journal's name may be cut
  short. A title in italics, or a plain one with an imprint, is a book, and is never the same work
  as an essay or an article.
- An essay is never the same work as its book, even if they have the same author and title.
- A volume is no part of a book if it comes just before the date, or between the title and an editor
  or an edition. One that has a title of its own is.
- "Thompson, Making, 45 (1832)", with a comma before the page and only a year after it, is a
  shortened citation if an earlier work fits it, and otherwise a full one. If that work is a
  journal's article of another year, it names another issue.
- "Liptak, Justices, A15 (2010)", with a lettered page and then only a year or an issue's date, is a
  shortened citation if an earlier work fits it, and otherwise a full one.

### Listed works
- A listed work may be by any author that the citation before it may have, and by the name that's
  written there if that's unresolved. If it's in several lists, each one's name fits it.
- If a listed work is the same as an earlier one with its author's name, and also as one with no
  author, both are listed.
- An idem after a listed work is unresolved, unless that's an earlier work with an author, or was
  cited by the name, as in "Bloch, Defeat, 7" or an ibid. after that.

### Pages and volumes
- An expanded citation drops "p." and "pp.", and writes a volume as "vol. 2".
- An ibid. with a page but no volume stays in the same volume. So does a shorthand before a page
  that can't be read, and those words stay after it. "Ibid. (see p. 12 above)" has no such page.
- The "I" of "Ibid. I have doubts" or "Ibid. I, too, doubt it" is commentary, and not a page. So are
  the words after the page in "Ibid., 46 discusses this".
- "Ibid.; p. 9" and "Ibid., and p. 9" add a page, so "p. 9" is marked as a reference that can't be
  read.
- A number that begins a paragraph isn't a page, unless a comma or "p." leads up to it.
- A citation that names its volume in another way, as in "vol. 2, ii, 8", has "ii" as a page.
  Whether "Ibid., xii, 3" names a volume is decided for each of its candidates.
- A number after a name and a title is a date if it's a year of any work that they fit, even a
  reprint's. If it's a page, each work that they fit is a candidate, however that's dated.
- Before a date, "§ 3" and "vii" are pages too. The numbers of "Catch-22" and "Henry VIII" aren't.
- A lettered page can be in a range or a list, and have a suffix in lower case ("A14ff."). After a
  word that doesn't lead up to pages, as in "table A1", it isn't one.
- A reference that can't be read is spotted by a lettered page, as it is by a number.

### Other places
- An unusual place after ibid., such as "Smith to Jones, 3 May 1820", is kept word for word as its
  page, unless it names another issue, or the same one and then a page. It ends with its sentence or
  paragraph, as a shelf mark does. A comma or a word such as "to" leads it over a blank line.
- The last words of a shelf mark, as in "95/A" or "MS Nero D", stay in the place even if only words
  come between them and a second citation. The period of "repr." or "cf." isn't punctuation there.
- A place is also kept whole if its first slash follows a lettered page or a marked number, as in
  "E179/12/3" or "no. 42/95". An "at" or "p." before the numbers is dropped.
- "m. 4" and "folios 4" are read as "fol. 4" is straight after a shorthand that can inherit a page.
  After a short title or a plain page, they're no part of the place.
- A kept shelf mark loses the comma, colon, "at" or "esp." that led up to the earlier leaf. A leaf
  inside quotation marks doesn't end it.
- An essay in a shorthand keeps no shelf mark, though its candidates do if it's ambiguous.

### Issues
- After an article, a shorthand also names another issue if it gives another month ("Ibid., June
  1987, 7"), or the same year with another number and then a page ("Ibid., 91, no. 3 (1986): 14").
- Whenever a shorthand that names an issue is unresolved, the mark follows the whole of it.
- A shorthand that names the same issue with no page after it, such as "Ibid., 1060 (1986)", keeps
  what comes first as its page. If it may mean an article or a book, each has the page that it would
  alone.

### Essays
- An essay with no author, or whose title isn't in quotation marks, is unresolved if it's "in" a
  shorthand that means another essay. If that means a book, it counts for the book.
- A shorthand can't mean a book that's only been named inside an essay's citation. After `Hay,
  "Property," in Albion's Fatal Tree (London, 1975)`, an essay "in ibid." is resolved, but one "in
  Albion's Fatal Tree, 65" isn't.
- The idem in `Hay, "Property," in idem, Essays (London, 1975)` isn't spelled out, since that's a
  full citation. An essay "in ibid." after it repeats "idem, Essays" word for word.
- In `Hay, "Property," in idem, Essays`, idem means Hay. After an essay whose book is ambiguous,
  idem is unresolved, unless the essay and all the candidates have the same author.
- `Scott, "Gender," in note 3 above` means the work in that note, if it fits. Otherwise it's an
  essay in that note's book.
- If a shorthand names the volume that's in its essay's wording, it's spelled out with that twice.

### With a bibliography
- "Art. cit.", "Bloch, supra" and "Bloch, cited above" fit an entry only when op. cit. would, and so
  does an op. cit. with a title or after idem. An essay that's cited "in" a book doesn't count for
  the book.
- An ibid. or a pointer lists the file's works first, and the others in its note's order.
- A dash stands for the authors of the last entry, even one that follows an abbreviation's " = ". It
  reaches over every other line, and doesn't repeat "ed.". A line that begins with idem is bad.
- After an entry with commas whose names were turned round, what follows "———," is read as a note if
  it can be, so "edited by" is kept. After any other entry, it's read in bibliography style.
- Among an entry's three given names, "J.-P." is one and "de" is none. An initial needs no period.
  "Ed." with a period is a role, and "St" goes with a surname as "de" does.
- An entry with a series after its title is the same work as a full citation with or without that. A
  book's entry loses its volume, as a full citation does.
- An abbreviation for an entry that's the same as two earlier ones names both.
- An abbreviation's wording that isn't an entry has no author, so an idem after it is unresolved. It
  keeps a final period, and is never the same work as a full citation.
- An abbreviation can come before ibid., op. cit., loc. cit. or a pointer, as a "hereafter" name
  can.
- An abbreviation that's alone in parentheses or after a colon is a citation. One that's alone
  before ", and" or ", which" needs a "see" or the like. After an essay's "in", its place needs no
  digit.
- An abbreviation with no word in it, such as "†", is never found.
