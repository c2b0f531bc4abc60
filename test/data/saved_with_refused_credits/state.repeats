|Я)у¶»oС6ПрњТ‘5СXmЗQЃ(Щ“%+Mш«ujлВЂ