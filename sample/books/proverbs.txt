font: naskh
خير جليس في الزمان كتاب.
---
الصبر مفتاح الفرج.
---
لا تؤجل عمل اليوم إلى الغد.
