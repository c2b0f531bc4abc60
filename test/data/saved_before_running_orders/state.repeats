†ttÈcáª·‚Q• —Ùooí§Pö±ßKû”ò%^Ç£¯õÑ