# A small Ottoman Turkish vocabulary for the inscription on a fountain.

[letters]
# letter, value, and "dotted" if it has dots
ا 1
آ 1
ب 2 dotted
پ 2 dotted
ج 3 dotted
چ 3 dotted
د 4
ه 5
و 6
ز 7 dotted
ژ 7 dotted
ح 8
ط 9
ی 10 dotted
ك 20
گ 20
ڭ 20
ل 30
م 40
ن 50 dotted
س 60
ع 70
ف 80 dotted
ص 90
ق 100 dotted
ر 200
ش 300 dotted
ت 400 dotted
ث 500 dotted
خ 600 dotted
ذ 700 dotted
ض 800 dotted
ظ 900 dotted
غ 1000 dotted
# The zero-width non-joiner shapes a word, but adds nothing.
U+200C 0

[words]
# word, syllables, and the kinds of slot that it can fill
بو 1                 # bu, this
چشمه 2 place         # çeşme, fountain
سبیل 2 place         # sebil, water kiosk
باغ 1 place          # bağ, garden
گلشن 2 place         # gülşen, rose garden
حوض 2 place          # havuz, pool
شهر 2 place          # şehir, city
ملك 1 place          # mülk, realm
ملك 2 person         # melek, angel
سلطان 2 person       # sultan
احمد 2 person        # Ahmed
محمود 2 person       # Mahmud
والده 3 person       # valide, the sultan's mother
خان 1 person place   # han, ruler or inn
صو 1 gift            # su, water
آب 1 gift            # ab, water
زمزم 2 gift          # zemzem, water of Mecca's well
كوثر 2 gift          # kevser, river of paradise
حیات 2 gift          # hayat, life
شفا 2 gift           # şifa, healing
رحمت 2 gift          # rahmet, mercy
صفا 2 gift           # safa, delight
نور 1 gift           # nur, light
گوزل 2 quality       # güzel, beautiful
لطیف 2 quality       # latif, graceful
پاك 1 quality        # pak, pure
زیبا 2 quality       # ziba, lovely
عالی 2 quality       # ali, lofty
شیرین 2 quality      # şirin, sweet
دلكشا 3 quality      # dilküşa, heartening
روان 2 quality       # revan, flowing
یاپدی 2 made         # yaptı, built
آچدی 2 made          # açtı, opened
ویردی 2 gave         # verdi, gave
آقتدی 3 gave         # akıttı, made flow
اولدی 2              # oldu, became

[patterns]
<person> <made> بو <quality> <place>
سلطان <made> بو <quality> <place>
<person> <gave> <quality> <gift>
<quality> <place> <gave> <gift>
بو <place> اولدی <quality> <gift>

[adjustments]
# words that the verse may add or subtract, in order of preference
add آب               # ab, water
add هو               # hu, He
add دل               # dil, heart
add جان              # can, soul
add دعا              # dua, prayer
add نور              # nur, light
subtract آه          # ah, sigh
subtract الم         # elem, sorrow
subtract درد         # dert, pain
subtract غم          # gam, grief
