Bֽ1־jXנ›˜¢ןÞ&דÙ’₪!ִk?a÷Fתצƒגתְ