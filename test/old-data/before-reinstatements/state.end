
2647025735 3679 9 2 2922
