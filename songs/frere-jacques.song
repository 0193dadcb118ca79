title: Frère Jacques
tempo: 100

[French]
tune: F G A F | A Bb C5
|: Frè-re Jac-ques, :| |: dor-mez--vous(2)? :|
tune: C5 D5 C5 Bb A F | F C F
|: Son(.5)-nez(.5) les(.5) ma(.5)-ti-nes! :| |: Din, dan, don(2). :| _(2)

[English]
rhythm: French
Are you sleep-ing, Bro-ther John? Morn-ing bells are ring-ing! Ding, dang, dong.
