font: naskh
لَا
---
عَلَى ضِفَّةِ النِّيلِ بَيْتٌ صَغِيرٌ، لَهُ بَابٌ أَزْرَقُ.
تَجْلِسُ لَيْلَى أَمَامَهُ كُلَّ مَسَاءٍ، وَفِي يَدِهَا كِتَابٌ.
---
سَأَلَهَا الْمَلَّاحُ: مَاذَا تَقْرَئِينَ الْآنَ؟
قَالَتْ: حِكَايَةً لَا آخِرَ لَهَا.
---
غَابَتِ الشَّمْسُ خَلْفَ النَّخِيلِ، وَظَهَرَ الْهِلَالُ.
فَطَوَتْ لَيْلَى الصَّفْحَةَ، وَقَالَتْ: إِلَى الْغَدِ.
