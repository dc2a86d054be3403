 7»
RF΄EΤ¨lωρM€ά†WTtχ…η³α<fT_2γά