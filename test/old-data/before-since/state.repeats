ЫQA!·&ПkтQ®ля\ЄЎ¬ъ^Wo;ЃJV'wХgЉХ;