ul¼x¾³´NûCƒÔ^áu&c¼Ú’´´ÉK·XJÒcT…,°¼