238 '
276 Ї
278  ,./I\ijl·ÌÍÎÏìíîïĨĩĪīĬĭĮįİıĵĺļłΐΙΪίιϊІіј‘’
280 |¦
281 ї
333 !()-:;[]`ft¡¨²³´¸¹ţŧ·
365 º
370 ª
385 ľ
389 *r{}ŕŗř
400 °
417 гѓ
445 ξ
446 τ
451 έ
460 ζ
474 "Ί
475 ε
479 ŀť
490 т
497 з
500 zźżžкќ“”„
520 ς
541 θ
549 ±÷
552 ¯эє
556 #$0123456789J_aceksvxy¢£¤¥§«¶»àáâãäåçèéêëýÿāăąćĉċčēĕėęěĳĴķĸśŝşšŷγλνЈаесухѐёѕў–€
558 κ
567 ЃГ
576 µχ
581 ч
582 ΰυϋύ
583 я
584 +<=>^~¬×
600 Σ
601 Γ
604 нпџ
606 δ
610 βЌК
611 ?FLTZbdghnopqu¿ßðñòóôõöøùúûüþđĝğġģĥħĹĻĽĿŁńņňŋōŏőŢŤŦũūŭůűųŹŻŽΖΤήηοόТорђћ
612 μ
615 άαвийцьѝ
618 б
619 ρ
622 ЎУ
626 З
635 дл
644 Ξ
667 EPSVXYÈÉÊËÝÞĒĔĖĘĚŚŜŞŠŶŸΕΛΡΥΧΫЀЅЕРХ
669 Ё
684 σ
702 Л
703 Ч
708 ŉ
709 ж
711 ЄЭ
712 Д
715 φ
719 ďΔЏБИЙПЬЯ
722 &ABCDHKNRUÀÁÂÃÄÅÇÐÑÙÚÛÜĀĂĄĆĈĊČĎĐĤĦĶŃŅŇŔŖŘŨŪŬŮŰŲΆΑΒΗΚΝΠЍАВНС
723 Ŋ
729 ъ
730 Ц
737 ©®
740 м
753 ψ
766 π
778 GOQwÒÓÔÕÖØĜĞĠĢŌŎŐŵΘΟО
785 Ĳ
802 Ω
809 Ψ
821 Φ
825 Ό
833 MΜМш
834 ¼½¾
838 Ώ
844 щ
845 ωώ
853 Έ
854 Фыю
870 Ъ
875 Ћф
885 Ђ
889 %mæ
904 Ж
906 Ήњ
927 Ύ
944 WœŴ
969 љ
975 @
979 Ы
1000 ÆŒ—…™
1005 Ш
1019 Щ
1031 Ю
1062 Њ
1094 Љ
1115 №
