âäÉã ^ªÛæ'	t½>ø½ec¿á=¿h$†r;1 :bÍ