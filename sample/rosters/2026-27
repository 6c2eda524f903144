{"age_groups": ["U10", "U12"], "pupils": [
  {"id": "ani", "name": "Անի Հակոբյան", "age_group": "U12", "first_school": "Ashtarak", "transfers": [{"date": "2026-11-16", "to": "Oshakan"}]},
  {"id": "bab", "name": "Բաբկեն Սարգսյան", "age_group": "U12", "first_school": "Byurakan"},
  {"id": "gor", "name": "Գոռ Պետրոսյան", "age_group": "U12", "first_school": "Oshakan"},
  {"id": "dav", "name": "Դավիթ Գրիգորյան", "age_group": "U12", "first_school": "Byurakan"},
  {"id": "eva", "name": "Եվա Մանուկյան", "age_group": "U10", "first_school": "Ashtarak"},
  {"id": "nar", "name": "Նարե Ավետիսյան", "age_group": "U10", "first_school": "Oshakan"},
  {"id": "tig", "name": "Տիգրան Վարդանյան", "age_group": "U10", "first_school": "Byurakan"}
]}
