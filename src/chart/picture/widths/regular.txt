191 '
222 ijlįĵĺļłΐίιϊіј‘’
260 |¦
278  !,./:;I[\]ft·ÌÍÎÏìíîïĨĩĪīĬĭĮİıţŧ·ΙΪІЇї
292 ľ
333 ()-`r¡¨²³´¸¹ŕŗř“”„
334 {}ŀ
355 "
365 ºгѓ
370 ª
375 ť
384 Ί
389 *
395 τ
400 °
438 кќ
441 ζ
444 ĳ
446 έε
448 ξ
458 зт
469 ^
482 ς
500 JcksvxyzçýÿćĉċčĴķĸśŝşšŷźżžγκλνЈсухѕў
510 эє
521 чь
525 χ
531 в
537 ¶
542 ЃГпя
547 ΰυϋύ
549 ±÷
551 Γ
552 ¯нџ
556 #$0123456789?L_abdeghnopqu¢£¤¥§«»àáâãäåèéêëðñòóôõöùúûüþāăąđēĕėęěĝğġģĥħĹĻĽĿŁńņňŋōŏőũūŭůűųήηθοόаеорѐёђћ–€
557 δ
559 ийѝ
569 ρ
573 бц
575 β
576 µμ
578 άα
583 ЌКдл
584 +<=>~¬×
604 ŉЗ
611 FTZ¿ßøŢŤŦŹŻŽΖΤТ
615 ď
617 σ
618 Σ
625 ъ
635 ЎУ
648 φ
650 Ξ
656 БЛЬ
667 &ABEKPSVXYÀÁÂÃÄÅÈÉÊËÝÞĀĂĄĒĔĖĘĚĶŚŜŞŠŶŸΆΑΒΕΚΡΥΧΫЀЁЅАВЕРХЧ
668 ΔΛ
669 ж
677 Д
688 м
690 π
713 ψ
719 ЄЏИЙПЭы
722 CDHNRUwÇÐÑÙÚÛÜĆĈĊČĎĐĤĦŃŅŇŔŖŘŨŪŬŮŰŲŵΗΝΠЍНСЯ
723 Ŋ
735 Ĳ
737 ©®
740 Ц
748 Ω
750 ю
752 Ώ
760 Ф
774 Ό
778 GOQÒÓÔÕÖØĜĞĠĢŌŎŐΘΟО
781 ωώ
784 Έ
792 Ъ
798 Φ
802 ш
812 њ
823 фщ
833 MmΜМ
834 ¼½¾
835 Ψ
838 Ή
854 Ћ
855 Ύ
865 Ђ
885 Ы
889 %æ
906 љ
917 Ш
923 Ж
938 Щ
944 WœŴ
1000 ÆŒ—…™
1010 ЊЮ
1015 @
1057 Љ
1073 №
