Shelf 36 cm
Ботев, Христо | Стихотворения | Bulgarian | 1.5
Вазов, Иван | Под игото | Bulgarian | 3.5
Christie, Agatha | Evil Under the Sun | English | 2
Господинов, Георги | Времеубежище | Bulgarian | 3
Димов, Димитър | Тютюн | Bulgarian | 4.5
Яворов, Пейо | Две хубави очи | Bulgarian | 1.5
Елин Пелин | Гераците | Bulgarian | 2
Йовков, Йордан | Чифликът край границата | Bulgarian | 2.5
Mann, Thomas | Der Zauberberg | German | 4.5
Константинов, Алеко | Бай Ганьо | Bulgarian | 2
Радичков, Йордан | Ние, врабчетата | Bulgarian | 2
Талев, Димитър | Железният светилник | Bulgarian | 3.5
Хайтов, Николай | Диви разкази | Bulgarian | 2.5

Shelf 36 cm
Булгаков, Михаил | Мастер и Маргарита | Russian | 3.5
Чехов, Антон | Чайка | Russian | 1.5
Гоголь, Николай | Мёртвые души | Russian | 3
Грин, Александр | Алые паруса | Russian | 2
Hrabal, Bohumil | Postřižiny | Czech | 2
Пушкин, Александр | Евгений Онегин | Russian | 2
Толстой, Лев | Анна Каренина | Russian | 4.5
Austen, Jane | Persuasion | English | 2.5
Багряна, Елисавета | Вечната и святата | Bulgarian | 2
Defoe, Daniel | Robinson Crusoe | English | 3
Hemingway, Ernest | The Old Man and the Sea | English | 1.5
Jansson, Tove | The Summer Book | English | 2
Melville, Herman | Moby-Dick | English | 4
Stevenson, Robert Louis | Treasure Island | English | 2

Shelf 36 cm
Woolf, Virginia | The Waves | English | 2.5
Böll, Heinrich | Irisches Tagebuch | German | 2
Достоевский, Фёдор | Идиот | Russian | 4
Ende, Michael | Momo | German | 2.5
Hesse, Hermann | Siddhartha | German | 2
Kästner, Erich | Drei Männer im Schnee | German | 2.5
Далчев, Атанас | Прозорец | Bulgarian | 1.5
Süskind, Patrick | Das Parfum | German | 3
Zweig, Stefan | Schachnovelle | German | 1.5
Chalupecký, Jindřich | Na hranicích umění | Czech | 2
Čapek, Karel | Válka s mloky | Czech | 3
Hašek, Jaroslav | Dobrý voják Švejk | Czech | 4.5
Kundera, Milan | Žert | Czech | 3
