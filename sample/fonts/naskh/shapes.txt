# Made-up shapes: the outlines don't draw real letters. README.md describes the format.

# Dots and hamzas
shape; dot; ; M0 0q-8 -52 11 76z
shape; dot.above; dot; use 0 at 0 70
shape; dot.below; dot; use 0 at 0 -30
shape; two-dots; dot; use 0 at -8 0, use 0 at 8 0
shape; two-dots.above; two-dots; use 0 at 0 70
shape; two-dots.below; two-dots; use 0 at 0 -30
shape; three-dots.above; two-dots dot; use 0 at 0 70, use 1 at 0 84
shape; hamza; ; M0 0q-78 -72 47 -66z
shape; hamza.above; hamza; use 0 at 0 90
shape; hamza.below; hamza; use 0 at 0 -30
shape; madda; ; M0 0q3 59 -76 39z

# Letters without their dots
shape; alef-body.isol; ; M0 0q-36 -81 -68 21z
shape; alef-body.fina; ; M0 0q17 -73 -29 -67z
shape; waw-body.isol; ; M0 0q51 18 -75 54z
shape; waw-body.fina; ; M0 0q-59 -33 71 70z
shape; yeh-body.isol; ; M0 0q59 -75 57 59z
shape; yeh-body.fina; ; M0 0q11 -78 -34 -79z
shape; tooth-body.init; ; M0 0q52 -56 -16 17z
shape; tooth-body.medi; ; M0 0q-54 48 -60 56z
shape; beh-body.isol; ; M0 0q-12 53 84 -44z
shape; beh-body.fina; ; M0 0q-64 58 56 73z
shape; heh-body.isol; ; M0 0q-42 5 -66 50z
shape; heh-body.fina; ; M0 0q-74 54 -75 68z
shape; hah-body.isol; ; M0 0q-38 37 84 46z
shape; hah-body.fina; ; M0 0q19 -10 29 59z
shape; hah-body.init; ; M0 0q26 2 -14 -27z
shape; hah-body.medi; ; M0 0q-44 88 -28 -70z
shape; dal-body.isol; ; M0 0q57 -14 44 36z
shape; dal-body.fina; ; M0 0q-3 24 -17 65z
shape; reh-body.isol; ; M0 0q-72 -60 41 17z
shape; reh-body.fina; ; M0 0q-48 -3 -52 35z
shape; seen-body.isol; ; M0 0q17 -80 81 -71z
shape; seen-body.fina; ; M0 0q52 56 -10 -3z
shape; seen-body.init; ; M0 0q87 -1 62 37z
shape; seen-body.medi; ; M0 0q58 26 -73 -67z
shape; sad-body.isol; ; M0 0q-21 31 88 80z
shape; sad-body.fina; ; M0 0q-74 -75 89 -11z
shape; sad-body.init; ; M0 0q75 57 84 24z
shape; sad-body.medi; ; M0 0q-18 8 81 -2z
shape; tah-body.isol; ; M0 0q-85 28 0 -47z
shape; tah-body.fina; ; M0 0q66 -61 36 -75z
shape; tah-body.init; ; M0 0q-35 -17 -57 -27z
shape; tah-body.medi; ; M0 0q11 10 37 -70z
shape; ain-body.isol; ; M0 0q-48 24 12 50z
shape; ain-body.fina; ; M0 0q-19 -55 20 50z
shape; ain-body.init; ; M0 0q-19 90 16 1z
shape; ain-body.medi; ; M0 0q84 7 -31 -52z
shape; feh-body.isol; ; M0 0q-69 -45 -52 -31z
shape; feh-body.fina; ; M0 0q78 -31 -87 34z
shape; feh-body.init; ; M0 0q60 -44 -23 -18z
shape; feh-body.medi; ; M0 0q-89 -53 17 46z
shape; qaf-body.isol; ; M0 0q4 66 54 -9z
shape; qaf-body.fina; ; M0 0q-58 86 41 68z
shape; kaf-body.isol; ; M0 0q77 83 -77 26z
shape; kaf-body.fina; ; M0 0q84 53 10 11z
shape; kaf-body.init; ; M0 0q12 10 -64 33z
shape; kaf-body.medi; ; M0 0q72 12 -75 -42z
shape; lam-body.isol; ; M0 0q-73 -37 22 -49z
shape; lam-body.fina; ; M0 0q-62 -3 63 -77z
shape; lam-body.init; ; M0 0q-64 -90 55 -52z
shape; lam-body.medi; ; M0 0q47 -65 3 67z
shape; meem-body.isol; ; M0 0q-84 -72 -37 67z
shape; meem-body.fina; ; M0 0q6 -52 72 -26z
shape; meem-body.init; ; M0 0q-2 64 3 31z
shape; meem-body.medi; ; M0 0q-59 -61 34 29z
shape; noon-body.isol; ; M0 0q32 33 -11 -69z
shape; noon-body.fina; ; M0 0q-54 -64 -3 -23z
shape; heh-body.init; ; M0 0q32 87 -49 42z
shape; heh-body.medi; ; M0 0q-85 -38 45 2z

# Letters with their dots
shape; alef-madda.isol; alef-body.isol madda; use 0, use 1
shape; alef-madda.fina; alef-body.fina madda; use 0, use 1
shape; alef-hamza.isol; alef-body.isol hamza.above; use 0, use 1
shape; alef-hamza.fina; alef-body.fina hamza.above; use 0, use 1
shape; waw-hamza.isol; waw-body.isol hamza.above; use 0, use 1
shape; waw-hamza.fina; waw-body.fina hamza.above; use 0, use 1
shape; alef-hamza-below.isol; alef-body.isol hamza.below; use 0, use 1
shape; alef-hamza-below.fina; alef-body.fina hamza.below; use 0, use 1
shape; yeh-hamza.isol; yeh-body.isol hamza.above; use 0, use 1
shape; yeh-hamza.fina; yeh-body.fina hamza.above; use 0, use 1
shape; yeh-hamza.init; tooth-body.init hamza.above; use 0, use 1
shape; yeh-hamza.medi; tooth-body.medi hamza.above; use 0, use 1
shape; beh.isol; beh-body.isol dot.below; use 0, use 1
shape; beh.fina; beh-body.fina dot.below; use 0, use 1
shape; beh.init; tooth-body.init dot.below; use 0, use 1
shape; beh.medi; tooth-body.medi dot.below; use 0, use 1
shape; teh-marbuta.isol; heh-body.isol two-dots.above; use 0, use 1
shape; teh-marbuta.fina; heh-body.fina two-dots.above; use 0, use 1
shape; teh.isol; beh-body.isol two-dots.above; use 0, use 1
shape; teh.fina; beh-body.fina two-dots.above; use 0, use 1
shape; teh.init; tooth-body.init two-dots.above; use 0, use 1
shape; teh.medi; tooth-body.medi two-dots.above; use 0, use 1
shape; theh.isol; beh-body.isol three-dots.above; use 0, use 1
shape; theh.fina; beh-body.fina three-dots.above; use 0, use 1
shape; theh.init; tooth-body.init three-dots.above; use 0, use 1
shape; theh.medi; tooth-body.medi three-dots.above; use 0, use 1
shape; jeem.isol; hah-body.isol dot.below; use 0, use 1
shape; jeem.fina; hah-body.fina dot.below; use 0, use 1
shape; jeem.init; hah-body.init dot.below; use 0, use 1
shape; jeem.medi; hah-body.medi dot.below; use 0, use 1
shape; khah.isol; hah-body.isol dot.above; use 0, use 1
shape; khah.fina; hah-body.fina dot.above; use 0, use 1
shape; khah.init; hah-body.init dot.above; use 0, use 1
shape; khah.medi; hah-body.medi dot.above; use 0, use 1
shape; thal.isol; dal-body.isol dot.above; use 0, use 1
shape; thal.fina; dal-body.fina dot.above; use 0, use 1
shape; zain.isol; reh-body.isol dot.above; use 0, use 1
shape; zain.fina; reh-body.fina dot.above; use 0, use 1
shape; sheen.isol; seen-body.isol three-dots.above; use 0, use 1
shape; sheen.fina; seen-body.fina three-dots.above; use 0, use 1
shape; sheen.init; seen-body.init three-dots.above; use 0, use 1
shape; sheen.medi; seen-body.medi three-dots.above; use 0, use 1
shape; dad.isol; sad-body.isol dot.above; use 0, use 1
shape; dad.fina; sad-body.fina dot.above; use 0, use 1
shape; dad.init; sad-body.init dot.above; use 0, use 1
shape; dad.medi; sad-body.medi dot.above; use 0, use 1
shape; zah.isol; tah-body.isol dot.above; use 0, use 1
shape; zah.fina; tah-body.fina dot.above; use 0, use 1
shape; zah.init; tah-body.init dot.above; use 0, use 1
shape; zah.medi; tah-body.medi dot.above; use 0, use 1
shape; ghain.isol; ain-body.isol dot.above; use 0, use 1
shape; ghain.fina; ain-body.fina dot.above; use 0, use 1
shape; ghain.init; ain-body.init dot.above; use 0, use 1
shape; ghain.medi; ain-body.medi dot.above; use 0, use 1
shape; feh.isol; feh-body.isol dot.above; use 0, use 1
shape; feh.fina; feh-body.fina dot.above; use 0, use 1
shape; feh.init; feh-body.init dot.above; use 0, use 1
shape; feh.medi; feh-body.medi dot.above; use 0, use 1
shape; qaf.isol; qaf-body.isol two-dots.above; use 0, use 1
shape; qaf.fina; qaf-body.fina two-dots.above; use 0, use 1
shape; qaf.init; feh-body.init two-dots.above; use 0, use 1
shape; qaf.medi; feh-body.medi two-dots.above; use 0, use 1
shape; noon.isol; noon-body.isol dot.above; use 0, use 1
shape; noon.fina; noon-body.fina dot.above; use 0, use 1
shape; noon.init; tooth-body.init dot.above; use 0, use 1
shape; noon.medi; tooth-body.medi dot.above; use 0, use 1
shape; yeh.isol; yeh-body.isol two-dots.below; use 0, use 1
shape; yeh.fina; yeh-body.fina two-dots.below; use 0, use 1
shape; yeh.init; tooth-body.init two-dots.below; use 0, use 1
shape; yeh.medi; tooth-body.medi two-dots.below; use 0, use 1

# Lam with alef
shape; lam-alef.isol; ; M0 0q-53 86 49 -84z
shape; lam-alef.fina; ; M0 0q45 -14 74 -67z
shape; lam-alef-madda.isol; lam-alef.isol madda; use 0, use 1
shape; lam-alef-madda.fina; lam-alef.fina madda; use 0, use 1
shape; lam-alef-hamza.isol; lam-alef.isol hamza.above; use 0, use 1
shape; lam-alef-hamza.fina; lam-alef.fina hamza.above; use 0, use 1
shape; lam-alef-hamza-below.isol; lam-alef.isol hamza.below; use 0, use 1
shape; lam-alef-hamza-below.fina; lam-alef.fina hamza.below; use 0, use 1

# Vowel marks and punctuation
shape; fathatan; ; M0 0q88 -24 42 3z
shape; dammatan; ; M0 0q-48 1 -33 46z
shape; kasratan; ; M0 0q48 38 -6 72z
shape; fatha; ; M0 0q-33 66 -41 -29z
shape; damma; ; M0 0q12 -32 -39 42z
shape; kasra; ; M0 0q36 1 -83 -83z
shape; shadda; ; M0 0q-19 30 -24 -41z
shape; sukun; ; M0 0q87 64 -2 24z
shape; dagger-alef; ; M0 0q-1 3 -70 -34z
shape; space; ; m30 0
shape; full-stop; ; M0 0q-64 -32 30 -40z
shape; colon; ; M0 0q-4 -38 33 69z
shape; comma; ; M0 0q66 -90 32 77z
shape; question-mark; ; M0 0q-2 74 -69 79z
shape; tatweel; ; M0 0q-60 9 -39 32z

# letter; code point; isolated; final; initial; medial
letter; 0621; hamza
letter; 0622; alef-madda.isol; alef-madda.fina
letter; 0623; alef-hamza.isol; alef-hamza.fina
letter; 0624; waw-hamza.isol; waw-hamza.fina
letter; 0625; alef-hamza-below.isol; alef-hamza-below.fina
letter; 0626; yeh-hamza.isol; yeh-hamza.fina; yeh-hamza.init; yeh-hamza.medi
letter; 0627; alef-body.isol; alef-body.fina
letter; 0628; beh.isol; beh.fina; beh.init; beh.medi
letter; 0629; teh-marbuta.isol; teh-marbuta.fina
letter; 062A; teh.isol; teh.fina; teh.init; teh.medi
letter; 062B; theh.isol; theh.fina; theh.init; theh.medi
letter; 062C; jeem.isol; jeem.fina; jeem.init; jeem.medi
letter; 062D; hah-body.isol; hah-body.fina; hah-body.init; hah-body.medi
letter; 062E; khah.isol; khah.fina; khah.init; khah.medi
letter; 062F; dal-body.isol; dal-body.fina
letter; 0630; thal.isol; thal.fina
letter; 0631; reh-body.isol; reh-body.fina
letter; 0632; zain.isol; zain.fina
letter; 0633; seen-body.isol; seen-body.fina; seen-body.init; seen-body.medi
letter; 0634; sheen.isol; sheen.fina; sheen.init; sheen.medi
letter; 0635; sad-body.isol; sad-body.fina; sad-body.init; sad-body.medi
letter; 0636; dad.isol; dad.fina; dad.init; dad.medi
letter; 0637; tah-body.isol; tah-body.fina; tah-body.init; tah-body.medi
letter; 0638; zah.isol; zah.fina; zah.init; zah.medi
letter; 0639; ain-body.isol; ain-body.fina; ain-body.init; ain-body.medi
letter; 063A; ghain.isol; ghain.fina; ghain.init; ghain.medi
letter; 0641; feh.isol; feh.fina; feh.init; feh.medi
letter; 0642; qaf.isol; qaf.fina; qaf.init; qaf.medi
letter; 0643; kaf-body.isol; kaf-body.fina; kaf-body.init; kaf-body.medi
letter; 0644; lam-body.isol; lam-body.fina; lam-body.init; lam-body.medi
letter; 0645; meem-body.isol; meem-body.fina; meem-body.init; meem-body.medi
letter; 0646; noon.isol; noon.fina; noon.init; noon.medi
letter; 0647; heh-body.isol; heh-body.fina; heh-body.init; heh-body.medi
letter; 0648; waw-body.isol; waw-body.fina
letter; 0649; yeh-body.isol; yeh-body.fina; tooth-body.init; tooth-body.medi
letter; 064A; yeh.isol; yeh.fina; yeh.init; yeh.medi
letter; 064B; fathatan
letter; 064C; dammatan
letter; 064D; kasratan
letter; 064E; fatha
letter; 064F; damma
letter; 0650; kasra
letter; 0651; shadda
letter; 0652; sukun
letter; 0670; dagger-alef
letter; 0020; space
letter; 002E; full-stop
letter; 003A; colon
letter; 060C; comma
letter; 061F; question-mark
letter; 0640; tatweel; tatweel; tatweel; tatweel

# merge; first; second; merged
merge; lam-body.init; alef-body.fina; lam-alef.isol
merge; lam-body.medi; alef-body.fina; lam-alef.fina
merge; lam-body.init; alef-madda.fina; lam-alef-madda.isol
merge; lam-body.medi; alef-madda.fina; lam-alef-madda.fina
merge; lam-body.init; alef-hamza.fina; lam-alef-hamza.isol
merge; lam-body.medi; alef-hamza.fina; lam-alef-hamza.fina
merge; lam-body.init; alef-hamza-below.fina; lam-alef-hamza-below.isol
merge; lam-body.medi; alef-hamza-below.fina; lam-alef-hamza-below.fina
