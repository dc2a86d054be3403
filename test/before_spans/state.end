
326755238 12055 15 2 9238
