#!/bin/sh
# Runs the built program, $PROGRAM, on README.md's examples and on eight very long books.
set -e

samples=$(dirname "$0")/../samples

cat > expected <<'END'
1. Marc Bloch, Feudal Society (London, 1961), 45.
2. Marc Bloch, Feudal Society (London, 1961), 45 [was: Ibid.]. Few now agree.
3. Marc Bloch, Strange Defeat (Oxford, 1949), 7 [was: Idem, Strange Defeat (Oxford, 1949), 7].
4. Marc Bloch, Feudal Society (London, 1961), 60 [was: Bloch, Feudal, 60]; see also Marc Bloch, Strange Defeat (Oxford, 1949), 9 [was: Bloch, supra note 3, at 9].
5. Bloch, op. cit., 12 [candidates: Marc Bloch, Feudal Society (London, 1961), 12 | Marc Bloch, Strange Defeat (Oxford, 1949), 12].
6. Duby, op. cit., 3 [unresolved: no earlier work fits].
7. Ibid., 4 [unresolved: it follows an unresolved citation].
END

"$PROGRAM" "$samples/notes.txt" > out 2> err
diff expected out
echo 'ibid: 1 ambiguous and 2 unresolved, of 8 citations' | diff - err

# 20,000 notes in 100 chapters cite 5,000 works.
awk 'BEGIN {
  for (i = 0; i < 20000; i++) {
    work = int(i / 4)
    if (i % 4 == 0) note = "Ann Ames" work ", A History of Town" work " (York, 1990), 4. Few agree."
    if (i % 4 == 1) note = "Ibid., 5."
    if (i % 4 == 2) note = "Ames" work ", History, 6."
    if (i % 4 == 3) note = "Ames" int(work / 2) ", op. cit., 7."
    print i % 200 + 1 ". " note
  }
}' | "$PROGRAM" --json > out 2> err
test ! -s err
test "$(grep -c '"status":"resolved"' out)" = 20000
tail -n 1 out | grep -qF '"chapter":100,"note":"200","original":"Ames2499, op. cit., 7","status":"resolved","work":2500,'

# 20,000 notes cite 5,000 books in law style, with an essay in each, and 5,000 articles, each
# followed by another issue.
awk 'BEGIN {
  for (i = 0; i < 20000; i++) {
    work = int(i / 4)
    if (i % 4 == 0) note = "Ann Ames" work ", A History of Town" work " 4 (1990)."
    if (i % 4 == 1) note = "Bo Bell" work ", \"Rome,\" in id. at 5."
    if (i % 4 == 2) note = "Cy Cole" work ", Troy" work ", 35 U. Chi. L. Rev. 14, 22 (1967)."
    if (i % 4 == 3) note = "Ibid., 36 (1968): 7."
    print i % 200 + 1 ". " note
  }
}' | "$PROGRAM" --json > out 2> err
echo 'ibid: 0 ambiguous and 5000 unresolved, of 20,000 citations' | diff - err
grep -qF '"work":14999,"citation":"Bo Bell4999, \"Rome,\" in Ann Ames4999, A History of Town4999 (1990), 5"' out

# 20,000 notes cite 4,000 newspaper articles at lettered pages, by the same issue and before other
# words. Each is followed by a source that isn't recognized, and an ibid.
awk 'BEGIN {
  for (i = 0; i < 20000; i++) {
    work = int(i / 5)
    if (i % 5 == 0) note = "Ann Ames" work ", \"Town" work ",\" The Times, May 3, 1920, A1."
    if (i % 5 == 1) note = "Ibid., May 3, 1920, at A7."
    if (i % 5 == 2) note = "Ames" work ", Town" work ", says so of Paris, France, as well."
    if (i % 5 == 3) note = "Bo Bell, interview with the author, May 3, 1990."
    if (i % 5 == 4) note = "Ibid."
    print i % 200 + 1 ". " note
  }
}' | "$PROGRAM" --json > out 2> err
echo 'ibid: 0 ambiguous and 4000 unresolved, of 16,000 citations' | diff - err
test "$(grep -c '"pages":"A7"' out)" = 4000
grep -qF '"original":"Ames3999, Town3999","status":"resolved","work":4000,' out

# 20,000 notes cite 4,000 books, each with another listed after it, at high pages, in roman volumes
# and after an ibid. and a comma.
awk 'BEGIN {
  for (i = 0; i < 20000; i++) {
    work = int(i / 5)
    if (i % 5 == 0) note = "Ann Ames" work ", Town" work " (York, 1990), and City" work " (York, 1991)."
    if (i % 5 == 1) note = "Ames" work ", City" work ", 1500."
    if (i % 5 == 2) note = "Ibid., ii, 8, et idem rex."
    if (i % 5 == 3) note = "Ibid., Ames" work ", Town" work ", 9."
    if (i % 5 == 4) note = "Ames" work ", op. cit., 7."
    print i % 200 + 1 ". " note
  }
}' | "$PROGRAM" --json > out 2> err
echo 'ibid: 4000 ambiguous and 0 unresolved, of 28,000 citations' | diff - err
test "$(grep -c '"volume":"ii","pages":"8"' out)" = 8000
grep -qF '"original":"Ames3999, City3999, 1500","status":"resolved","work":8000,' out

# README.md's example of a bibliography.
cat > expected <<'END'
1. Marc Bloch, Feudal Society, trans. L. A. Manyon (London, 1961), 45 [was: Bloch, Feudal, 45].
2. Marc Bloch, Feudal Society, trans. L. A. Manyon (London, 1961), 46 [was: Bloch, op. cit., 46].
3. Journals of the House of Commons, vol. ii, 45 [was: CJ, ii, 45].
4. Journals of the House of Commons, vol. ii, 47 [was: Ibid., 47]. The CJ says no more.
END

"$PROGRAM" --bibliography "$samples/bibliography.txt" "$samples/short_notes.txt" > out
diff expected out

# 20,000 notes cite a bibliography of 4,000 books, 4,000 articles and 4,000 abbreviations.
awk 'BEGIN {
  for (work = 0; work < 4000; work++) {
    print "Ames" work ", Ann. Town" work ". Edited by Bo Bell. York, 1990."
    print "---. \"City" work ".\" Annales 9 (1991): 4-40."
    print "Cal. CJ" work " = Journals of Town" work
  }
}' > works.txt
awk 'BEGIN {
  for (i = 0; i < 20000; i++) {
    work = int(i / 5)
    if (i % 5 == 0) note = "Ames" work ", Town" work ", 4."
    if (i % 5 == 1) note = "Ames" work ", op. cit., 5; idem, City" work ", 6."
    if (i % 5 == 2) note = "The figures are in Cal. CJ" work ", ii, 7."
    if (i % 5 == 3) note = "Ibid., 8. Cal. CJ" work " says no more."
    if (i % 5 == 4) note = "Cy Cole, \"Rome" work ",\" in Cal. CJ" work ", 9."
    print i % 200 + 1 ". " note
  }
}' | "$PROGRAM" --json --bibliography works.txt > out 2> err
test ! -s err
test "$(grep -c '"status":"resolved"' out)" = 24000
grep -qF '"work":12000,"citation":"Journals of Town3999, vol. ii, 8"' out

# 20,000 notes cite 8,000 entries that give the surname first with commas, and shelf marks.
awk 'BEGIN {
  print "HO = Home Office Papers"
  print "BL = British Library"
  for (work = 0; work < 4000; work++) {
    print "Ames" work ", Ann, and Bo Bell, Town" work " (York, 1990)"
    print "---, \"City" work "\", Annales, 9 (1991), 4-40"
  }
}' > works.txt
awk 'BEGIN {
  for (i = 0; i < 20000; i++) {
    work = int(i / 5)
    if (i % 5 == 0) note = "Ann Ames" work " and Bo Bell, Town" work " (York, 1990), 4."
    if (i % 5 == 1) note = "Idem, City" work ", 5."
    if (i % 5 == 2) note = "HO 42/" work ", fols. 3 ff. Few have read it."
    if (i % 5 == 3) note = "BL, Add. MS " work ", fol. 45."
    if (i % 5 == 4) note = "Ibid."
    print i % 200 + 1 ". " note
  }
}' | "$PROGRAM" --json --bibliography works.txt > out 2> err
test ! -s err
test "$(grep -c '"status":"resolved"' out)" = 20000
grep -qF '"work":8001,"citation":"Ann Ames3999 and Bo Bell, Town3999 (York, 1990), 4"' out
grep -qF '"pages":"42/3999, fols. 3 ff."' out
test "$(grep -c '"pages":"Add. MS 3999, fol. 45"' out)" = 2

# 20,000 notes give 4,000 shelf marks, each followed by four shorthands that keep it.
awk 'BEGIN {
  for (i = 0; i < 20000; i++) {
    if (i % 5 == 0) note = "HO 42/" int(i / 5) ", fo. 3."
    if (i % 5 == 1) note = "Ibid., fol. 4. Few have read it."
    if (i % 5 == 2) note = "Id. at m. 5; BL, Add. MS 1."
    if (i % 5 == 3) note = "HO, loc. cit., mm. 6-7."
    if (i % 5 == 4) note = "Ibid."
    print i % 200 + 1 ". " note
  }
}' | "$PROGRAM" --json --bibliography works.txt > out 2> err
test ! -s err
test "$(grep -c '"work":1,"citation":"Home Office Papers, 42/' out)" = 20000
test "$(grep -c '"pages":"42/3999, mm. 6-7"' out)" = 2

# 20,000 notes in chapters with titles cite 4,000 translations and 4,000 articles, also after a shelf
# mark and by a title before an ibid.
awk 'BEGIN {
  for (i = 0; i < 20000; i++) {
    work = int(i / 5)
    if (i % 200 == 0 && i > 0) print "\n" i / 200 + 1 ". The Ethic0\n"
    if (i % 5 == 0) note = "Al Weber" work ", Ethic" work " (1905), trans. Bo Bell (York, 1930), 4."
    if (i % 5 == 1) note = "BL, Add. MS 32," work ", fol. 3, printed in Weber" work ", Ethic" work ", 5."
    if (i % 5 == 2) note = "BL, ibid., fol. 6."
    if (i % 5 == 3) note = "\"Riot" work ",\" The Times, 3 May 1820, 4."
    if (i % 5 == 4) note = "\"Riot" work ",\" ibid., 7; \"Fire,\" ibid., 8."
    print i % 200 + 1 ". " note
  }
}' > notes.txt
echo 'BL = British Library' > works.txt
"$PROGRAM" --json --bibliography works.txt notes.txt > out 2> err
echo 'ibid: 0 ambiguous and 4000 unresolved, of 28,000 citations' | diff - err
grep -qF '"citation":"Al Weber3999, Ethic3999 (1905), trans. Bo Bell (York, 1930), 5"' out
grep -qF '"pages":"Add. MS 32,3999, fol. 6"' out
tail -n 1 out | grep -qF '"chapter":100,"note":"200",'
