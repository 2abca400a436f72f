# Measured from Liberation Sans, whose letters are as wide as Arial's, in thousandths of the font's
# size. Each line has a character, its width, its bold width, and its ink's left, bottom, right and top.
  278 278 0 0 0 0
! 278 333 90 0 187 688
" 355 474 42 472 312 688
# 556 556 4 0 551 684
$ 556 556 11 -69 540 740
% 889 889 36 -6 854 694
& 667 722 35 -10 651 692
' 191 238 51 472 141 688
( 333 333 62 -207 327 725
) 333 333 6 -207 271 725
* 389 389 16 337 374 688
+ 584 584 49 88 535 577
, 278 278 90 -128 188 107
- 333 333 44 227 289 305
. 278 278 91 0 187 107
/ 278 278 0 -10 278 725
0 556 556 39 -10 517 698
1 556 556 76 0 507 688
2 556 556 50 0 506 698
3 556 556 38 -10 512 698
4 556 556 23 0 527 688
5 556 556 40 -10 514 688
6 556 556 51 -10 512 698
7 556 556 51 0 506 688
8 556 556 43 -10 513 698
9 556 556 47 -10 509 698
: 278 333 91 0 187 528
; 278 333 90 -128 188 528
< 584 584 49 75 535 583
= 584 584 49 168 535 490
> 584 584 49 75 535 583
? 556 611 41 0 519 698
@ 1015 975 79 -138 929 725
A 667 722 2 0 665 688
B 667 722 82 0 614 688
C 722 722 51 -10 684 698
D 722 722 82 0 674 688
E 667 667 82 0 624 688
F 611 611 82 0 571 688
G 778 778 50 -10 703 698
H 722 722 82 0 641 688
I 278 278 92 0 186 688
J 500 556 16 -10 426 688
K 667 722 82 0 656 688
L 556 611 82 0 523 688
M 833 833 82 0 751 688
N 722 722 82 0 641 688
O 778 778 47 -10 730 698
P 667 667 82 0 614 688
Q 778 778 47 -189 730 698
R 722 722 82 0 676 688
S 667 667 45 -10 621 698
T 611 611 22 0 588 688
U 722 722 77 -10 645 688
V 667 667 4 0 663 688
W 944 944 4 0 940 688
X 667 667 22 0 646 688
Y 667 667 22 0 645 688
Z 611 611 32 0 580 688
[ 278 333 71 -208 270 725
\ 278 278 0 -10 278 725
] 278 333 8 -208 207 725
^ 469 584 5 329 464 688
_ 556 556 -15 -199 567 -135
` 333 333 52 586 259 736
a 556 556 42 -10 556 538
b 556 611 64 -10 514 725
c 500 556 42 -10 474 538
d 556 611 42 -10 492 725
e 556 556 42 -10 512 538
f 278 333 14 0 279 724
g 556 611 42 -208 492 537
h 556 611 69 0 491 725
i 222 278 67 0 155 725
j 222 278 -24 -208 155 725
k 500 556 67 0 501 725
l 222 278 67 0 155 725
m 833 889 66 0 767 538
n 556 611 66 0 491 538
o 556 611 42 -10 514 538
p 556 611 64 -208 514 538
q 556 611 42 -208 492 538
r 333 389 66 0 316 538
s 500 556 28 -10 464 537
t 278 333 15 -8 271 646
u 556 611 65 -10 490 528
v 500 556 3 0 497 528
w 722 778 -1 0 725 528
x 500 556 11 0 489 528
y 500 556 2 -208 498 528
z 500 500 24 0 464 528
{ 334 389 17 -208 316 725
| 260 280 89 -212 170 725
} 334 389 17 -208 316 725
~ 584 584 45 270 539 394
¡ 333 333 118 -160 215 528
¢ 556 556 66 -15 497 688
£ 556 556 28 0 539 698
¤ 556 556 55 110 501 556
¥ 556 556 -1 0 558 688
¦ 260 280 89 -212 170 725
§ 556 556 56 -84 500 725
¨ 333 333 22 595 294 685
© 737 737 15 -8 721 698
ª 370 370 13 318 374 699
« 556 556 41 69 516 459
¬ 584 584 49 88 535 368
® 737 737 15 -8 721 698
¯ 552 552 -8 709 561 755
° 400 400 60 420 340 698
± 549 549 32 0 518 595
² 333 333 20 275 314 694
³ 333 333 13 269 313 694
´ 333 333 35 586 242 736
µ 576 576 68 -208 553 528
¶ 537 556 39 -129 495 688
· 278 278 91 218 187 325
¸ 333 333 58 -212 236 0
¹ 333 333 39 275 311 688
º 365 365 13 318 353 699
» 556 556 41 69 516 459
¼ 834 834 27 0 788 688
½ 834 834 27 0 807 688
¾ 834 834 36 0 788 694
¿ 611 611 64 -170 542 528
À 667 722 2 0 665 867
Á 667 722 2 0 665 867
Â 667 722 2 0 665 874
Ã 667 722 2 0 665 878
Ä 667 722 2 0 665 837
Å 667 722 2 0 665 873
Æ 1000 1000 12 0 957 688
Ç 722 722 51 -212 684 698
È 667 667 82 0 624 867
É 667 667 82 0 624 867
Ê 667 667 82 0 624 874
Ë 667 667 82 0 624 837
Ì 278 278 4 0 211 867
Í 278 278 69 0 276 867
Î 278 278 -22 0 301 874
Ï 278 278 3 0 275 837
Ð 722 722 7 0 674 688
Ñ 722 722 82 0 641 878
Ò 778 778 47 -10 730 867
Ó 778 778 47 -10 730 867
Ô 778 778 47 -10 730 874
Õ 778 778 47 -10 730 878
Ö 778 778 47 -10 730 837
× 584 584 69 110 515 556
Ø 778 778 35 -26 744 716
Ù 722 722 77 -10 645 867
Ú 722 722 77 -10 645 867
Û 722 722 77 -10 645 874
Ü 722 722 77 -10 645 837
Ý 667 667 22 0 645 867
Þ 667 667 82 0 614 688
ß 611 611 69 -10 570 725
à 556 556 42 -10 556 736
á 556 556 42 -10 556 736
â 556 556 42 -10 556 728
ã 556 556 42 -10 556 717
ä 556 556 42 -10 556 685
å 556 556 42 -10 556 806
æ 889 889 32 -10 845 538
ç 500 556 42 -212 474 538
è 556 556 42 -10 512 736
é 556 556 42 -10 512 736
ê 556 556 42 -10 512 728
ë 556 556 42 -10 512 685
ì 278 278 5 0 212 736
í 278 278 66 0 273 736
î 278 278 -22 0 301 728
ï 278 278 4 0 276 685
ð 556 611 42 -10 519 739
ñ 556 611 68 0 493 717
ò 556 611 42 -10 514 736
ó 556 611 42 -10 514 736
ô 556 611 42 -10 514 728
õ 556 611 42 -10 514 717
ö 556 611 42 -10 514 685
÷ 549 549 32 109 518 557
ø 611 611 21 -19 588 545
ù 556 611 68 -10 493 736
ú 556 611 68 -10 493 736
û 556 611 68 -10 493 728
ü 556 611 68 -10 493 685
ý 500 556 2 -208 498 736
þ 556 611 67 -208 514 725
ÿ 500 556 2 -208 498 685
Ā 667 722 2 0 665 829
ā 556 556 42 -10 556 666
Ă 667 722 2 0 665 869
ă 556 556 42 -10 556 737
Ą 667 722 2 -203 673 688
ą 556 556 42 -208 556 538
Ć 722 722 51 -10 684 867
ć 500 556 42 -10 474 736
Ĉ 722 722 51 -10 684 874
ĉ 500 556 42 -10 474 728
Ċ 722 722 51 -10 684 868
ċ 500 556 42 -10 474 725
Č 722 722 51 -10 684 874
č 500 556 42 -10 474 728
Ď 722 722 82 0 674 874
ď 615 719 42 -10 625 725
Đ 722 722 7 0 674 688
đ 556 611 42 -10 553 725
Ē 667 667 82 0 624 829
ē 556 556 42 -10 512 666
Ĕ 667 667 82 0 624 869
ĕ 556 556 42 -10 512 737
Ė 667 667 82 0 624 868
ė 556 556 42 -10 512 725
Ę 667 667 82 -208 624 688
ę 556 556 42 -208 512 538
Ě 667 667 82 0 624 874
ě 556 556 42 -10 512 728
Ĝ 778 778 50 -10 703 874
ĝ 556 611 42 -208 492 728
Ğ 778 778 50 -10 703 869
ğ 556 611 42 -208 492 737
Ġ 778 778 50 -10 703 868
ġ 556 611 42 -208 492 725
Ģ 778 778 50 -212 703 698
ģ 556 611 42 -208 492 766
Ĥ 722 722 82 0 641 874
ĥ 556 611 69 0 491 905
Ħ 722 722 7 0 715 688
ħ 556 611 5 0 491 725
Ĩ 278 278 -35 0 315 878
ĩ 278 278 -35 0 315 717
Ī 278 278 6 0 274 829
ī 278 278 6 0 274 666
Ĭ 278 278 -22 0 303 869
ĭ 278 278 -22 0 303 737
Į 278 278 45 -208 216 688
į 222 278 15 -208 186 725
İ 278 278 92 0 186 868
ı 278 278 95 0 183 528
Ĳ 735 785 83 -10 661 688
ĳ 444 556 67 -208 376 725
Ĵ 500 556 16 -10 475 874
ĵ 222 278 -50 -208 273 728
Ķ 667 722 82 -212 656 688
ķ 500 556 67 -212 501 725
ĸ 500 556 67 0 501 528
Ĺ 556 611 82 0 523 867
ĺ 222 278 44 0 251 905
Ļ 556 611 82 -212 523 688
ļ 222 278 62 -212 160 725
Ľ 556 611 82 0 523 688
ľ 292 385 67 0 301 725
Ŀ 556 611 82 0 523 688
ŀ 334 479 67 0 321 725
Ł 556 611 10 0 523 688
ł 222 278 8 0 216 725
Ń 722 722 82 0 641 867
ń 556 611 68 0 493 736
Ņ 722 722 82 -212 641 688
ņ 556 611 68 -212 493 538
Ň 722 722 82 0 641 874
ň 556 611 68 0 493 728
ŉ 604 708 -1 0 539 688
Ŋ 723 723 81 -10 650 698
ŋ 556 611 68 -208 493 538
Ō 778 778 47 -10 730 829
ō 556 611 42 -10 514 666
Ŏ 778 778 47 -10 730 869
ŏ 556 611 42 -10 514 737
Ő 778 778 47 -10 730 868
ő 556 611 42 -10 517 736
Œ 1000 1000 47 -5 956 693
œ 944 944 42 -10 899 538
Ŕ 722 722 82 0 676 867
ŕ 333 389 66 0 331 736
Ŗ 722 722 82 -212 676 688
ŗ 333 389 63 -212 316 538
Ř 722 722 82 0 676 874
ř 333 389 27 0 351 728
Ś 667 667 45 -10 621 897
ś 500 556 28 -10 464 736
Ŝ 667 667 45 -10 621 888
ŝ 500 556 28 -10 464 728
Ş 667 667 45 -212 621 698
ş 500 556 28 -212 464 537
Š 667 667 45 -10 621 874
š 500 556 28 -10 464 728
Ţ 611 611 22 -212 588 688
ţ 278 333 15 -212 271 646
Ť 611 611 22 0 588 874
ť 375 479 15 -8 383 725
Ŧ 611 611 22 0 588 688
ŧ 278 333 15 -8 271 646
Ũ 722 722 77 -10 645 878
ũ 556 611 65 -10 490 717
Ū 722 722 77 -10 645 826
ū 556 611 65 -10 490 666
Ŭ 722 722 77 -10 645 869
ŭ 556 611 65 -10 490 737
Ů 722 722 77 -10 645 905
ů 556 611 65 -10 490 806
Ű 722 722 77 -10 645 868
ű 556 611 65 -10 515 736
Ų 722 722 77 -208 645 688
ų 556 611 65 -208 502 528
Ŵ 944 944 4 0 940 874
ŵ 722 778 -1 0 725 728
Ŷ 667 667 22 0 645 874
ŷ 500 556 2 -208 498 728
Ÿ 667 667 22 0 645 837
Ź 611 611 32 0 580 867
ź 500 500 24 0 464 736
Ż 611 611 32 0 580 868
ż 500 500 24 0 464 725
Ž 611 611 32 0 580 874
ž 500 500 24 0 464 728
ſ 222 278 67 0 258 724
ƒ 556 556 94 -212 470 710
Ǻ 667 722 2 0 665 905
ǻ 556 556 42 -10 556 905
Ǽ 1000 1000 12 0 957 867
ǽ 889 889 32 -10 845 736
Ǿ 778 778 35 -26 744 867
ǿ 611 611 21 -19 588 736
Ș 667 667 45 -212 621 698
ș 500 556 28 -212 464 537
Ț 611 611 22 -212 588 688
ț 278 333 15 -212 271 646
Ά 667 722 2 0 665 689
Έ 784 853 -5 0 741 689
Ή 838 906 -7 0 756 689
Ί 384 474 -12 0 292 689
Ό 774 825 -34 -10 728 698
Ύ 855 927 32 0 833 689
Ώ 752 838 -34 0 709 698
ΐ 222 278 -39 0 265 782
Α 667 722 2 0 665 688
Β 667 722 82 0 614 688
Γ 551 601 82 0 523 688
Δ 668 719 30 0 638 688
Ε 667 667 82 0 624 688
Ζ 611 611 32 0 580 688
Η 722 722 82 0 641 688
Θ 778 778 47 -10 730 698
Ι 278 278 92 0 186 688
Κ 667 722 82 0 656 688
Λ 668 667 5 0 663 688
Μ 833 833 82 0 751 688
Ν 722 722 82 0 641 688
Ξ 650 644 44 0 606 688
Ο 778 778 47 -10 730 698
Π 722 722 82 0 641 688
Ρ 667 667 82 0 614 688
Σ 618 600 53 0 579 688
Τ 611 611 22 0 588 688
Υ 667 667 22 0 645 688
Φ 798 821 57 -5 741 693
Χ 667 667 22 0 646 688
Ψ 835 809 71 0 765 688
Ω 748 802 42 0 705 698
Ϊ 278 278 3 0 275 837
Ϋ 667 667 22 0 645 837
ά 578 615 42 -10 549 753
έ 446 451 34 -10 427 753
ή 556 611 52 -207 491 753
ί 222 278 67 0 212 753
ΰ 547 582 65 -10 499 782
α 578 615 42 -10 549 538
β 575 610 69 -208 536 725
γ 500 556 3 -207 497 528
δ 557 606 42 -10 514 725
ε 446 475 34 -10 427 538
ζ 441 460 42 -172 422 725
η 556 611 52 -207 491 538
θ 556 541 52 -10 504 724
ι 222 278 67 0 194 528
κ 500 558 67 0 501 528
λ 500 556 7 0 491 725
μ 576 612 67 -192 503 528
ν 500 556 0 0 462 528
ξ 448 445 42 -172 427 725
ο 556 611 42 -10 514 538
π 690 766 39 -10 646 528
ρ 569 619 64 -208 529 539
ς 482 520 42 -172 451 538
σ 617 684 42 -10 602 528
τ 395 446 14 -10 387 528
υ 547 582 65 -10 499 528
φ 648 715 42 -208 606 540
χ 525 576 10 -207 513 539
ψ 713 753 66 -208 646 654
ω 781 845 41 -10 740 539
ϊ 222 278 -25 0 247 685
ϋ 547 582 65 -10 499 685
ό 556 611 42 -10 514 753
ύ 547 582 65 -10 499 753
ώ 781 845 41 -10 740 753
Ѐ 667 667 82 0 624 867
Ё 667 669 82 0 624 837
Ђ 865 885 22 -10 789 688
Ѓ 542 567 82 0 523 867
Є 719 711 51 -10 684 698
Ѕ 667 667 45 -10 621 698
І 278 278 92 0 186 688
Ї 278 276 3 0 275 837
Ј 500 556 16 -10 426 688
Љ 1057 1094 9 -8 1005 688
Њ 1010 1062 82 0 958 688
Ћ 854 875 22 0 773 688
Ќ 583 610 82 0 577 867
Ѝ 722 722 82 0 637 868
Ў 635 622 27 -10 640 903
Џ 719 719 82 -199 637 688
А 667 722 2 0 665 688
Б 656 719 82 0 604 688
В 667 722 82 0 614 688
Г 542 567 82 0 523 688
Д 677 712 7 -199 659 688
Е 667 667 82 0 624 688
Ж 923 904 14 0 910 688
З 604 626 33 -10 555 698
И 719 719 82 0 637 688
Й 719 719 82 0 637 903
К 583 610 82 0 577 688
Л 656 702 9 -8 575 688
М 833 833 82 0 751 688
Н 722 722 82 0 641 688
О 778 778 47 -10 730 698
П 719 719 81 0 640 688
Р 667 667 82 0 614 688
С 722 722 51 -10 684 698
Т 611 611 22 0 588 688
У 635 622 27 -10 640 688
Ф 760 854 58 -5 703 693
Х 667 667 22 0 646 688
Ц 740 730 82 -199 721 688
Ч 667 703 78 0 585 688
Ш 917 1005 82 0 834 688
Щ 938 1019 82 -199 898 688
Ъ 792 870 22 0 740 688
Ы 885 979 82 0 803 688
Ь 656 719 82 0 604 688
Э 719 711 51 -10 684 698
Ю 1010 1031 82 -10 962 698
Я 722 719 47 0 641 688
а 556 556 42 -10 556 538
б 573 618 59 -10 531 733
в 531 615 69 0 488 528
г 365 417 69 0 335 528
д 583 635 10 -199 566 528
е 556 556 42 -10 512 538
ж 669 709 3 0 666 528
з 458 497 24 -10 421 538
и 559 615 69 0 489 528
й 559 615 69 0 489 742
к 438 500 67 0 442 528
л 583 635 5 -10 514 528
м 688 740 69 0 619 528
н 552 604 69 0 483 528
о 556 611 42 -10 514 538
п 542 604 69 0 472 528
р 556 611 64 -208 514 538
с 500 556 42 -10 474 538
т 458 490 17 0 441 528
у 500 556 2 -208 498 528
ф 823 875 42 -208 780 725
х 500 556 11 0 489 528
ц 573 615 69 -199 550 528
ч 521 581 60 0 451 528
ш 802 833 69 0 733 528
щ 823 844 69 -199 800 528
ъ 625 729 22 0 584 528
ы 719 854 69 0 649 528
ь 521 615 69 0 480 528
э 510 552 27 -10 468 538
ю 750 854 69 -10 708 538
я 542 583 8 0 472 528
ѐ 556 556 42 -10 512 745
ё 556 556 42 -10 512 685
ђ 556 611 5 -208 491 725
ѓ 365 417 69 0 348 736
є 510 552 42 -10 483 538
ѕ 500 556 28 -10 464 537
і 222 278 67 0 155 725
ї 278 281 -4 0 268 685
ј 222 278 -24 -208 155 725
љ 906 969 5 -10 865 528
њ 812 906 69 0 771 528
ћ 556 611 5 0 491 725
ќ 438 500 67 0 442 736
ѝ 559 615 69 0 489 736
ў 500 556 2 -208 498 742
џ 552 604 69 -199 483 528
Ѳ 778 778 47 -10 730 698
ѳ 556 611 42 -10 514 538
Ґ 489 487 82 0 466 889
ґ 411 447 69 0 380 725
Ẁ 944 944 4 0 940 867
ẁ 722 778 -1 0 725 736
Ẃ 944 944 4 0 940 867
ẃ 722 778 -1 0 725 736
Ẅ 944 944 4 0 940 837
ẅ 722 778 -1 0 725 685
Ỳ 667 667 22 0 645 867
ỳ 500 556 2 -208 498 736
‐ 333 333 44 227 289 305
‑ 333 333 44 227 289 305
– 556 556 0 220 556 287
— 1000 1000 0 220 1000 287
‘ 222 278 62 465 160 688
’ 222 278 62 465 160 688
‚ 222 278 62 -128 160 95
“ 333 500 37 465 296 688
” 333 500 37 465 296 688
„ 333 500 37 -128 296 95
… 1000 1000 136 0 864 107
‰ 1000 1000 27 -5 973 694
′ 188 240 42 435 168 688
″ 354 479 42 435 335 688
‹ 333 333 43 69 290 459
› 333 333 43 69 290 459
€ 556 556 8 -10 542 698
№ 1073 1115 92 0 1022 688
™ 1000 1000 92 310 887 688
← 1000 1000 204 173 796 407
→ 1000 1000 204 173 796 407
− 584 584 49 297 535 368
