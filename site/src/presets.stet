// Alphabets to start from, for the languages that are most often left on a Black Sea beach.
pub table Preset | label: Str  | letters: Str {
  bulgarian      | "Bulgarian" | "а б в г д е ж з и й к л м н о п р с т у ф х ц ч ш щ ъ ь ю я"
  czech          | "Czech"     | "a=á b c č d=ď e=é=ě f g h ch i=í j k l m n=ň o=ó p q r ř s š t=ť u=ú=ů v w x y=ý z ž"
  english        | "English"   | "a b c d e f g h i j k l m n o p q r s t u v w x y z"
  french         | "French"    | "a b c d e f g h i j k l m n o=œ p q r s t u v w x y z"
  german         | "German"    | "a=ä b c d e f g h i j k l m n o=ö p q r s t u=ü v w x y z"
  polish         | "Polish"    | "a ą b c ć d e ę f g h i j k l ł m n ń o ó p q r s ś t u v w x y z ź ż"
  romanian       | "Romanian"  | "a ă â b c d e f g h i î j k l m n o p q r s ș=ş t ț=ţ u v w x y z"
  russian        | "Russian"   | "а б в г д е=ё ж з и й к л м н о п р с т у ф х ц ч ш щ ъ ы ь э ю я"
  serbian        | "Serbian"   | "а б в г д ђ е ж з и ј к л љ м н њ о п р с т ћ у ф х ц ч џ ш"
  swedish        | "Swedish"   | "a b c d e f g h i j k l m n o p q r s t u v w x y z å ä ö"
  turkish        | "Turkish"   | "a b c ç d e f g ğ h ı i j k l m n o ö p q r s ş t u ü v w x y z"
  ukrainian      | "Ukrainian" | "а б в г ґ д е є ж з и і ї й к л м н о п р с т у ф х ц ч ш щ ь ю я"
}
