title: Twinkle, Twinkle, Little Star
order: verse 1, refrain, interlude, verse 2, refrain

[verse 1]
tempo: 92
tune: C C G G | A A G | F F E E | D D C
Twin-kle, twin-kle, lit-tle star(2), how I won-der what you are(2)!
tune: G G F F | E E D | G G F F | E E D
Up a-bove the world so high(2), like a dia-mond in the sky(2).

[verse 2]
rhythm: verse 1
When the bla-zing sun is gone, when he no-thing shines up-on,
then you show your lit-tle light, twin-kle, twin-kle, all the night.

[interlude]
_(8)

[refrain]
tune: C C G G | A A G | F F E E | D D C
Twin-kle, twin-kle, lit-tle star(2), how I won-der
tempo: 66  # slowing down
what you are(4)!
