{A}
Toimittaja: Miksi muutit saareen?
Aino: ~~No tota~~ Minä olen asunut Helsingissä ~~niinku~~ 25 vuotta.
Kesämökillä on hiljaista. [huokaa] {A: Minä kaipasin merta.}
