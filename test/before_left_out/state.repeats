Jm–®æDGO-ßJ—_kr‘j±ÉCÂsÁ=§àÐUÍVM