title: Frère Jacques
tempo: 100

[French]
|: Frè-re Jac-ques, :| |: dor-mez--vous(2)? :|
|: Son(.5)-nez(.5) les(.5) ma(.5)-ti-nes! :| |: Din, dan, don(2). :| _(2)

[English]
rhythm: French
Are you sleep-ing, Bro-ther John? Morn-ing bells are ring-ing! Ding, dang, dong.
